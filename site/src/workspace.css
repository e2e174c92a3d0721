main { display: flex; flex-direction: column }

.writing { display: grid; grid-template: minmax(0, 1fr) auto / minmax(0, 1fr); height: 100% }
.preview { display: flex; flex-direction: column; height: 100% }
.desk { flex: 1; min-height: 0; overflow: auto; background: var(--desk); outline-offset: -2px }

.switcher { flex: none; padding-inline: 1rem }
.halves { display: flex; flex: 1; flex-direction: column; min-height: 0 }

/* A narrow window has no room for panes, so one half takes their place. */
@media screen {
  .narrow .halves :global(:has(.writing, .preview)) { display: contents }
  .narrow :global([role="separator"]) { display: none }
  .narrow .showing-text .preview, .narrow .showing-braille .writing { display: none }
}

/* A printout is the teacher's own copy, so it has just the sheets. */
@media print {
  main, main :global(:has(.preview)), .preview, .desk { display: contents !important }
  main :global(:is([role="separator"], :has(> .writing):not(:has(.preview)))) { display: none }
  .writing, .switcher, .preview > :global(:not(.desk)) { display: none }
}
