.help { --folder-width: 36rem; }
.resign { justify-self: start; }
