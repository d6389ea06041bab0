.panorama {
  --lamp: #ffd47a;
  display: block;
  width: 100%;
  height: auto;
  border-radius: 16px;
  user-select: none;
  print-color-adjust: exact;
}

polyline { fill: none; stroke-linecap: round; stroke-linejoin: round }
.leg { stroke: #b9bfdc; stroke-width: 1.5; stroke-dasharray: 1 5 }
.route { stroke: var(--lamp); stroke-width: 3 }
.way-down { stroke: #ff9187; stroke-width: 4 }

.glow { fill: transparent }
.hut { fill: #aab1d2; stroke: #161d38; stroke-width: 1 }
.slept .hut { fill: var(--lamp) }
.tonight .hut { scale: 1.5 }
.tonight .glow { fill: var(--lamp); opacity: 0.3 }
.health-post { fill: #6fdc9b }

.name {
  fill: #e9e8f6;
  stroke: #1b2146b3;
  stroke-width: 3;
  stroke-linejoin: round;
  paint-order: stroke;
  font-size: 13px;
}

.landmark .name { font-weight: 700 }
.tonight .name { fill: var(--lamp); font-size: 15px; font-weight: 700 }

.choosable { cursor: pointer }
.choosable:hover .glow { fill: var(--lamp); opacity: 0.3 }
.choosable:hover :is(.hut, .name) { fill: var(--lamp) }

.stay :is(circle, rect) { fill: #b8402c; stroke: #fff6e2; stroke-width: 1.5 }
.stay.rest circle { fill: #2a66ad }
.stay.wait rect { fill: #8347b5 }
.stay text { fill: white; font-size: 11.5px; font-weight: 700; text-anchor: middle }

/* A phone has room for larger marks, but only for the names that matter most. */
@media screen and (max-width: 40rem) {
  .panorama { width: calc(100% + 2rem); max-width: none; margin-inline: -1rem; border-radius: 0 }
  .marks { scale: 1.9 }
  .leg { stroke-width: 3; stroke-dasharray: 1 9 }
  .route { stroke-width: 6 }
  .spot:not(.tonight, .landmark) .name { display: none }
  .lungta_la .name { translate: 0 6px }
  .hawa_tar .name { translate: -14px 32px; text-anchor: middle }
  .tonight:is(.tallo_bazar, .simalghat, .okharbot) .name { translate: 28px 10px; text-anchor: start }
  .tonight:is(.chiso_pani, .marpo, .syaubari, .hawa_tar) .name { translate: -30px 10px; text-anchor: end }
}
