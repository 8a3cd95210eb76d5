<svg xmlns="http://www.w3.org/2000/svg" viewBox="0 0 32 32">
  <circle cx="11" cy="11" r="9" fill="#e72338"/>
  <circle cx="23" cy="15" r="8" fill="#fdd62b"/>
  <circle cx="13" cy="23" r="8" fill="#25c1bc"/>
</svg>
