.band { fill: #8a6a3a0f; stroke: #8a775566; stroke-dasharray: 5 4 }
.strip { fill: #e5d4b0; stroke: #8a7755aa }
.ruling { fill: none; stroke: #8a775544 }

.ink { stroke: #4a2a14 }
.ink.notch { fill: #fffdf6 }
.ink.wood { fill: #5d351a }

.pencil { fill: none; stroke: #4a5568; stroke-width: 1.1; stroke-linecap: round; stroke-linejoin: round }
.pencil.notch { fill: #f3f5f6 }
.mistake { stroke: #d12a10; stroke-width: 2; stroke-linecap: round }

.tooth { fill: #8a7755 }
.tooth.suspected { fill: #e0a92e; stroke: #5d3c0c }
.knocked { fill: none; stroke: #e5481a; stroke-width: 2.5 }
