<svg xmlns='http://www.w3.org/2000/svg' width='210mm' height='891mm' viewBox='0 0 210 891'
  font-family='Helvetica, Arial, sans-serif' fill='#27405c' stroke-linecap='round' stroke-linejoin='round'>
<title>Scrambled squares</title>
<style>@page { size: 210mm 297mm; margin: 0 }</style>
<rect width='100%' height='100%' fill='white'/>
<g class='tiles' transform='translate(0 0)'>
<text x='14' y='22' font-size='7' font-weight='bold'>Scrambled squares</text>
<text x='14' y='29.5' font-size='3.7'>Copy each tile into the grid square with the same label. Draw just the lines that you see!</text>
<g>
<text x='63.51' y='66.11' font-size='4.5' font-weight='bold' text-anchor='start'>B1</text>
<rect x='63.51' y='67.24' width='82.99' height='82.99' fill='none' stroke='#8fa3b8' stroke-width='0.25'/>
<path d='M63.51,108.73 105,108.73' fill='none' stroke='black' stroke-width='0.9'/>
</g>
<g>
<text x='63.51' y='185.61' font-size='4.5' font-weight='bold' text-anchor='start'>A1</text>
<rect x='63.51' y='186.74' width='82.99' height='82.99' fill='none' stroke='#8fa3b8' stroke-width='0.25'/>
<path d='M105,228.23 146.49,228.23' fill='none' stroke='black' stroke-width='0.9'/>
</g>
</g>
<g class='grid' transform='translate(0 297)'>
<text x='14' y='22' font-size='7' font-weight='bold'>Your grid</text>
<text x='14' y='29.5' font-size='3.7'>Find a square by the letter above it and the number beside it. If it has no tile, it stays empty.</text>
<text x='14' y='34.7' font-size='3.7'></text>
<text x='14' y='39.9' font-size='3.7'>Name: ______________________________ I think it&#39;s: ______________________________</text>
<rect x='22.01' y='52' width='82.99' height='82.99' fill='none' stroke='#8fa3b8' stroke-width='0.25'/>
<text x='63.51' y='49.98' font-size='4.5' font-weight='bold' text-anchor='middle'>A</text>
<text x='19.99' y='95.11' font-size='4.5' font-weight='bold' text-anchor='end'>1</text>
<rect x='105' y='52' width='82.99' height='82.99' fill='none' stroke='#8fa3b8' stroke-width='0.25'/>
<text x='146.49' y='49.98' font-size='4.5' font-weight='bold' text-anchor='middle'>B</text>
</g>
<g class='answer' transform='translate(0 594)'>
<text x='14' y='22' font-size='7' font-weight='bold'>The answer</text>
<text x='14' y='29.5' font-size='3.7'>For the teacher. Keep this page out of sight until the end.</text>
<rect x='22.01' y='52' width='82.99' height='82.99' fill='none' stroke='#8fa3b8' stroke-width='0.25'/>
<text x='63.51' y='49.98' font-size='4.5' font-weight='bold' text-anchor='middle'>A</text>
<text x='19.99' y='95.11' font-size='4.5' font-weight='bold' text-anchor='end'>1</text>
<rect x='105' y='52' width='82.99' height='82.99' fill='none' stroke='#8fa3b8' stroke-width='0.25'/>
<text x='146.49' y='49.98' font-size='4.5' font-weight='bold' text-anchor='middle'>B</text>
<path d='M105,93.49 146.49,93.49' fill='none' stroke='black' stroke-width='0.9'/>
<path d='M63.51,93.49 105,93.49' fill='none' stroke='black' stroke-width='0.9'/>
</g>
</svg>
