.star { fill: white; opacity: 0.7 }
.moon { fill: #fbeecb }
.far-range { fill: #575186 }
.far-snow { fill: #c7a9c4 }
.peak { fill: #3d4273 }
.shade { fill: #32376399 }
.snow { fill: #ffdccb }
.snow-shade { fill: #b1aad3 }
.massif { fill: #1d2745 }
.foothill { fill: #15292f }
.contour { stroke: white; stroke-opacity: 0.13; stroke-dasharray: 2 5 }
.contour-height { fill: #e6e1f2; font-size: 11px }
.caption { fill: #aab1d2; font: italic 14px var(--font-heading); text-anchor: middle }
.flag-string { fill: none; stroke: #e6e1f2; stroke-width: 0.8 }

@media screen and (max-width: 40rem) {
  .contour-height, .caption { display: none }
}
