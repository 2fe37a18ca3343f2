.sky {
  position: absolute;
  inset: 0;
  overflow: hidden;
  background: linear-gradient(#8fc3e6, #d5e9ee 45%, #fbf0d5 70%);
}

.cloud {
  position: absolute;
  right: 100%;
  fill: #fff;
  opacity: calc(.55 - var(--night) * .49);
  animation: drift 240s linear infinite;
}

.cloud-0 { top: 14%; width: 210px; animation-delay: -125s }
.cloud-1 { top: 29%; width: 130px; animation-delay: -35s }
.cloud-2 { top: 8%; width: 110px; animation-delay: -165s }
.cloud-3 { top: 26%; width: 180px; animation-delay: -195s }

@keyframes drift { to { translate: calc(100vw + 100%) 0 } }
