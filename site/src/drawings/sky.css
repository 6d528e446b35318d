.star { animation: kindle 1.4s 1.9s ease-out backwards; }
.galaxies { animation: emerge 2s 2.6s backwards; }

@keyframes kindle { from { opacity: 0; scale: 0.1; } }
@keyframes emerge { from { opacity: 0; } }
