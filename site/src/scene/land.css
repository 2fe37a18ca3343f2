.far { --paint: #bccfdc; --dimming: 80% }
.middle { --paint: #aac6c8; --dimming: 84% }
.near { --paint: #9dbfae; --dimming: 88% }
.cypress { --paint: #4f8466 }
.olive { --paint: #77a672 }
.trunk { --paint: #76644f }
.terrace-0 { --paint: #9dbb62 }
.terrace-1 { --paint: #7fa857 }
.terrace-2 { --paint: #669650 }
.terrace-3 { --paint: #51834b }
.terrace-4 { --paint: #407046 }
.terrace-5 { --paint: #335e41 }

.tufts, .flowers {
  fill: none;
  stroke: var(--lit-paint);
  stroke-linecap: round;
}

.tufts { --paint: #b4cd7a; stroke-width: 1.1; opacity: .45 }
.flowers { --paint: #fff1c4; stroke-width: 2.6; opacity: .7 }
