<svg xmlns="http://www.w3.org/2000/svg" viewBox="0 0 200 240" fill="none" stroke="black">
  <!-- Head and body -->
  <path d="M48 14 A60 60 0 0 0 74 34 A70 70 0 0 1 126 34 A60 60 0 0 0 152 14 A70 70 0 0 1 150 52
           A62 62 0 0 1 156 98 A98 98 0 0 1 124 196 M76 196 A98 98 0 0 1 44 98
           A62 62 0 0 1 50 52 A70 70 0 0 1 48 14"/>
  <!-- Eyes and beak -->
  <circle cx="77" cy="72" r="20"/>
  <circle cx="123" cy="72" r="20"/>
  <circle cx="81" cy="73" r="7"/>
  <circle cx="119" cy="73" r="7"/>
  <polygon points="100,86 108,96 100,112 92,96"/>
  <!-- Wings and feathers -->
  <path d="M44 98 A56 56 0 0 1 57 174 M156 98 A56 56 0 0 0 143 174"/>
  <path d="M82 130 a9 9 0 0 0 18 0 a9 9 0 0 0 18 0 M91 152 a9 9 0 0 0 18 0"/>
  <!-- Feet, tail and branch -->
  <path d="M76 196 a9 11 0 0 1 18 0 v6 a9 7 0 0 1 -18 0 z M106 196 a9 11 0 0 1 18 0 v6 a9 7 0 0 1 -18 0 z"/>
  <path d="M8 192 L76 196 M94 196 H106 M124 196 L166 192 L190 172 M8 192 L14 200 L8 208 L80 208 M90 208 H110 M120 208 L170 205 L194 180 L190 172"/>
  <path d="M80 208 L84 232 L100 224 L116 232 L120 208"/>
  <!-- A leaf -->
  <path d="M178 182 A26 26 0 0 1 180 138 A26 26 0 0 1 178 182"/>
</svg>
