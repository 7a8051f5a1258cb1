.veneer { position: absolute; inset: 0; width: 100%; height: 100%; fill: none; stroke-linejoin: round }
.turned { scale: -1 1 }

.walnut { background: linear-gradient(90deg, #7a5236, #946843 40%, #7c5335 78%, #a37a50); stroke: #2e190c }
.oak { background: linear-gradient(90deg, #c8a46e, #d8b985 55%, #c39c64); stroke: #75501f }
.cherry { background: linear-gradient(90deg, #b26a40, #c98552 40%, #b0663c 80%, #d29a66); stroke: #622510 }
.maple { background: linear-gradient(90deg, #ead3a6, #f4e3be 45%, #e6cb9a); stroke: #b0854a }
.sapele { background: linear-gradient(90deg, #84402a, #a25a38 45%, #7d3a25); stroke: #35110a }

/* Wide, faint strokes under thin, dark ones give each ring a soft edge. */
.shade { stroke-width: 8; opacity: 0.09 }
.streaks { stroke-width: 3.6; opacity: 0.12 }
.latewood { stroke-width: 1.7; opacity: 0.16 }
.bold { stroke-width: 0.6; opacity: 0.42 }
.fine { stroke-width: 0.45; opacity: 0.32 }
.thumbnail .bold, .thumbnail .fine { stroke-width: 1.3 }
