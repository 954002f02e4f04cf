<svg xmlns="http://www.w3.org/2000/svg" viewBox="-32 -44 64 64">
  <rect x="-32" y="-44" width="64" height="64" rx="14" fill="#243d74"/>
  <rect x="-20" y="-16" width="40" height="19" rx="9" fill="#fff"/>
  <path d="M-27-8q0-19 26-20q27 0 28 20q-4 4-9-1q-18-7-36 0q-5 5-9 1" fill="#fb7a3c"/>
  <path d="M-17-12l7-12M-6-14l8-11M6-14l7-9" stroke="#ffd9bd" stroke-width="2"/>
</svg>
