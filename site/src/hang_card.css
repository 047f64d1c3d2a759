article { scroll-margin-top: 5rem; break-inside: avoid }
@media screen { article.trying { border: 1px dashed var(--warning-mark) } }
.movable :global(.piece) { cursor: ew-resize; touch-action: pan-y; user-select: none }
