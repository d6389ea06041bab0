/* This reaches a bin's width from the click each way, since a finger doesn't land twice alike. */
.cover {
  position: fixed;
  z-index: 1;
  width: 5.5rem;
  height: 5.5rem;
  translate: -50% -50%;
  touch-action: manipulation;
  user-select: none;
}
