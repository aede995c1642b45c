.short-forecast { position: sticky; top: 3.5rem; z-index: 1; display: block; max-height: 7rem; overflow-y: auto; box-shadow: 0 0 0 .25rem var(--background) }
.short-forecast p { margin: 0 }

@media (min-width: 60rem) {
  .short-forecast { display: none }
}
