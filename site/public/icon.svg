<svg xmlns="http://www.w3.org/2000/svg" viewBox="-50 -50 100 100">
  <circle r="50" fill="#252c66"/>
  <circle cy="20" r="16" fill="#d2f6ff"/>
  <path d="M-9 20Q-24 16 -32 2M-8 10Q-18 -8 -20 -30M-1 8Q-5 -16 -3 -39M5 9Q11 -12 14 -34M10 14Q22 2 28 -18"
        fill="none" stroke="#d2f6ff" stroke-width="8" stroke-linecap="round"/>
</svg>
