.plaster-0 { --plaster: #f8ecd4; --tiles: #c65d3b; --slate: #4a9391 }
.plaster-1 { --plaster: #f1c879; --tiles: #a94a36; --slate: #a94a36 }
.plaster-2 { --plaster: #efb5a0; --tiles: #8f4a40; --slate: #7583bd }
.plaster-3 { --plaster: #fbf4e6; --tiles: #d3733f; --slate: #c65d3b }
.plaster-4 { --plaster: #e6a36c; --tiles: #7e4538; --slate: #4a9391 }
.plaster-5 { --plaster: #ead9b7; --tiles: #b9523c; --slate: #7583bd }

.house { --dimming: 50% }
.wall { --paint: var(--plaster) }
.tiles { --paint: var(--tiles) }
.tower .tiles { --paint: var(--slate) }
.footing { --paint: #a59c86 }
.door { --paint: #6b4433 }
.peg { fill: #d9a032 }
.chimney { --paint: #b5573f; --dimming: 30% }
.chimney-cap { --paint: #5d3a34 }
.shade { fill: #3a1f3d; opacity: .16 }
.ledges { fill: none; stroke: #3a1f3d; stroke-width: 1.4; opacity: .17 }
.mortar { fill: none; stroke: #fde; stroke-width: 9; stroke-dasharray: 1 6; opacity: .22 }
.window { --paint: #4b5570 }

.lamplit {
  fill: color-mix(in oklab, #4b5570, #ffd27a calc(var(--night) * 100%));
  stroke: rgb(255 180 80 / calc(var(--night) * .22));
  stroke-width: 6;
  stroke-linejoin: round;
}
