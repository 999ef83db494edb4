.jar-picture { display: block; flex: none; width: var(--jar-width, 6rem); height: auto }
.glass { fill: light-dark(#eef4f0, #232b28); stroke: light-dark(#9db0a7, #62756c); stroke-width: 1.6 }
.living { stroke: #0003; stroke-width: 0.5 }
.dead { fill: none; stroke: light-dark(#948f80, #83877d); stroke-width: 0.7 }
.shine { stroke: light-dark(#fffc, #fff3); stroke-width: 3; stroke-linecap: round }
.reserve { stroke: var(--foreground); stroke-width: 1.4; stroke-dasharray: 4 2.5 }
.lid { fill: #d9b86a; stroke: #a8873c }
text { fill: #43330d; font-size: 11px; font-weight: 700; letter-spacing: 0.06em; text-anchor: middle }
