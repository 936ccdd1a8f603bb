// The kitchen table: a floury bread board on a checked cloth.

pub view Table() {
  <pattern
    id="gingham"
    width="900"
    height="900"
    patternUnits="userSpaceOnUse"
    patternTransform="rotate(-8)"
  >
    <rect class="linen" width="900" height="900"/>
    <rect class="check" width="450" height="900"/>
    <rect class="check" width="900" height="450"/>
  </pattern>
  <radialGradient id="dusting">
    <stop offset="0.5" stop-color="#fff" stop-opacity="0.3"/>
    <stop offset="1" stop-color="#fff" stop-opacity="0"/>
  </radialGradient>
  <rect fill="url(#gingham)" x="-30000" y="-30000" width="60000" height="60000"/>
  <rect class="shadow" x="-4460" y="-3600" width="9100" height="7500" rx="1250"/>
  <rect class="edge" x="-4550" y="-3680" width="9100" height="7500" rx="1250"/>
  <rect class="wood" x="-4550" y="-3780" width="9100" height="7500" rx="1250"/>
  for y in [-3050, -2150, -1100, -250, 800, 1900, 2900] {
    <path
      class="grain"
      d="M-4400 {y}q1100-130 2200 0t2200 0 2200 0 2200 0M-3700 {y + 380}q900 90 1800 0m1500 60q1700-150 3600 0"
    />
  }
  <rect class="groove" x="-4300" y="-3530" width="8600" height="7000" rx="1020"/>
  <ellipse fill="url(#dusting)" rx="4500" ry="3700"/>
  <path
    class="flour"
    d="M-3700-2950h2m190 140h2m120-260h2m-480 470h2m660-300h2M3550 2850h2m-210 220h2m420-160h2m-40-330h2m-620 430h2M3700-2950h2m-200 90h2M-3750 2850h2m230 130h2"
  />
}
