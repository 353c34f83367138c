<svg xmlns="http://www.w3.org/2000/svg" viewBox="0 0 260 200" fill="none" stroke="black">
  <!-- Hull, portholes and mast -->
  <path d="M72 176 A70 70 0 0 1 40 140 H220 A90 90 0 0 1 184 176"/>
  <circle cx="100" cy="156" r="6"/>
  <circle cx="130" cy="156" r="6"/>
  <circle cx="160" cy="156" r="6"/>
  <line x1="130" y1="140" x2="130" y2="6"/>
  <!-- Sails and flag -->
  <path d="M140 30 A150 150 0 0 1 208 128 H140 A190 190 0 0 0 140 30"/>
  <path d="M120 42 A170 170 0 0 0 56 128 H120 Z"/>
  <polyline points="130,6 100,14 130,23"/>
  <!-- Sea, sun and gull -->
  <path d="M16 176 a34 34 0 0 0 56 0 a34 34 0 0 0 56 0 a34 34 0 0 0 56 0 a34 34 0 0 0 56 0"/>
  <circle cx="220" cy="34" r="18"/>
  <path d="M20 44 a16 16 0 0 1 22 6 a16 16 0 0 1 22 -6"/>
</svg>
