<svg xmlns="http://www.w3.org/2000/svg" viewBox="0 0 32 32" fill="none" stroke-width="4" stroke-linecap="round">
  <path stroke="#e19f52" d="M7 4c12 0 19 5 19 13"/>
  <path stroke="#c87538" d="M8 11c7 0 11 4 11 12"/>
  <path stroke="#8f4329" d="M8 18c3 1 4 4 4 11"/>
</svg>
