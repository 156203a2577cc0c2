<svg xmlns="http://www.w3.org/2000/svg" width="168" height="44">
  <rect width="168" height="44" fill="#38261f"/>
  <path fill="#6a4030" d="M1 1h54v20H1zM85 23h54v20H85z"/>
  <path fill="#5c382c" d="M57 1h54v20H57zM0 23h27v20H0zM141 23h27v20h-27z"/>
  <path fill="#734633" d="M113 1h54v20h-54zM29 23h54v20H29z"/>
</svg>
