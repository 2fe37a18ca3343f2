.sky {
  position: absolute;
  inset: 0;
  overflow: hidden;
  container-type: size;
  background: linear-gradient(#8fc3e6, #d5e9ee 45%, #fbf0d5 70%);
}

.sunset, .nightfall { position: absolute; inset: 0; opacity: 0; transition: opacity 4s }
.sunset { background: linear-gradient(#3d4384, #96608f 28%, #f29a66 55%) }
.nightfall { background: linear-gradient(#0e1235, #272a60 30%, #6d4a7c 58%) }
.twilight .sunset, .starry .sunset, .starry .nightfall { opacity: 1 }
.stars { width: 100%; height: 100%; fill: #fff6df; opacity: .75 }

.moon {
  position: absolute;
  top: max(9%, 58px);
  left: 58%;
  width: 44px;
  height: 44px;
  border-radius: 50%;
  box-shadow: inset -10px -5px #fff1cf;
  filter: drop-shadow(0 0 12px #ffe9b080);
}

.sun {
  position: absolute;
  width: 56px;
  height: 56px;
  margin: -28px;
  border-radius: 50%;
  background: #fff8dc;
  box-shadow: 0 0 50px 26px #fff0b8a0;
  transition: translate 10s linear;
}

.twilight .sun { transition: translate 3s ease-out }

.cloud {
  position: absolute;
  right: 100%;
  fill: #fff;
  opacity: calc(.55 - var(--night) * .49);
  animation: drift 240s linear infinite;
}

.cloud-0 { top: 14%; width: 210px; animation-delay: -125s }
.cloud-1 { top: 29%; width: 130px; animation-delay: -35s }
.cloud-2 { top: 8%; width: 110px; animation-delay: -165s }
.cloud-3 { top: 26%; width: 180px; animation-delay: -195s }

@keyframes drift { to { translate: calc(100vw + 100%) 0 } }
