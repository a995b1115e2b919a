svg { display: block; width: 100%; height: auto; overflow: visible }
.tag text { font-size: 14.5px; text-anchor: middle }

/* A small picture has room for the figures alone. */
@media (max-width: 520px) {
  .owner { display: none }
  .tag text { font-size: 23px; translate: 0 2px }
  .tag rect { scale: 0.95 1.15 }
}
