.portrait { display: block; width: 100%; height: 100% }
.leaf { fill: #7d9c6b }
.stem { fill: none; stroke: #67884f; stroke-width: 5 }
.petal { stroke: #8a6a5ccc; stroke-width: 0.8; stroke-linejoin: round }
.rib { fill: none; stroke: #ffffff38; stroke-width: 1.2; stroke-linecap: round }
.far { filter: brightness(0.85) }
