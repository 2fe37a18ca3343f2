.wire { fill: none; stroke: var(--sky-ink); stroke-width: 1.3; opacity: .8 }

text {
  fill: var(--sky-ink);
  font-size: 11.5px;
  text-anchor: middle;
}

.planned .wire { stroke-width: 2.2; stroke-dasharray: 7 5 }
.planned text { font-weight: 700 }
.doomed .wire { stroke: #e5484d; opacity: .6 }
.doomed text { opacity: 0 }
