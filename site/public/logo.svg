<svg xmlns="http://www.w3.org/2000/svg" viewBox="0 0 32 32">
  <rect width="32" height="32" rx="7" fill="#33409a"/>
  <g stroke="#fbf5e4" stroke-linecap="round">
    <path d="M12 8h0M12 16h0M20 16h0" stroke-width="6"/>
    <path d="M20 8h0M12 24h0M20 24h0" stroke-width="2.4" opacity=".5"/>
  </g>
</svg>
