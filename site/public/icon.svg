<svg xmlns="http://www.w3.org/2000/svg" viewBox="0 0 32 32">
  <rect width="32" height="32" rx="7" fill="#38587f"/>
  <path d="M16 32V21Q15 11 6 0h20Q17 11 16 21" fill="#fff6e3" stroke="#d6374a" stroke-width="6"/>
  <path d="M16 32V21Q15 11 6 0M16 21Q17 11 26 0" fill="none" stroke="#f3d281" stroke-width="3" stroke-dasharray="2 1.5"/>
  <rect x="12" y="16" width="8" height="11" rx="3" fill="#f7c545" stroke="#553610"/>
</svg>
