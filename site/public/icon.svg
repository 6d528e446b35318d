<svg xmlns="http://www.w3.org/2000/svg" viewBox="-16 -16 32 32"><path d="M-16 0-8-14H8L16 0 8 14H-8Z" fill="#eab948"/><path d="m-7 0 5 5 9-10" fill="none" stroke="#4a3208" stroke-width="3"/></svg>
