/* Tablets and phones. This sheet comes last, so that it overrides the others. */
@media (max-width: 62rem) {
  .plan, .register { grid-template-columns: minmax(0, 1fr) }

  /* With one column, the concerns come straight after the map. */
  .land { display: contents }
  .board { order: 1 }
}

@media (max-width: 44rem) {
  main { padding-inline: 0.75rem }
  .board { grid-template-columns: 1fr }
  .shell > header { padding-inline: 0.75rem }
  .shell > header:has(.new-village) img, .brand .subject { display: none }
  .tools .new-village { padding-inline: 0.5rem; font-size: 0.8rem }
  .harvests li { padding-inline: 0.45rem; font-size: 0.75rem }
  .map .hint { margin: 0 }
  .map .zoomable-buttons { inset: 0 0 auto auto; scale: 0.75; transform-origin: top right }
}
