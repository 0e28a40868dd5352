<svg xmlns="http://www.w3.org/2000/svg" viewBox="-32 -32 64 64">
  <circle r="30" fill="#17121d" stroke="#f0c674" stroke-width="3"/>
  <g fill="none" stroke="#ef8f5a" stroke-width="2.5">
    <circle cx="12" cy="12" r="12"/><circle cx="-12" cy="12" r="12"/>
    <circle cx="12" cy="-12" r="12"/><circle cx="-12" cy="-12" r="12"/>
  </g>
  <circle r="7" fill="#f0c674"/>
</svg>
