<svg xmlns='http://www.w3.org/2000/svg' width='930' height='531'
  viewBox='0 0 930 531' font-family='Helvetica, Arial, Liberation Sans, sans-serif'>
<title>Is the pit worth digging?</title>
<rect width='930' height='531' fill='#ffffff'/>
<rect x='24' y='82' width='148' height='371' rx='8' fill='#f3f6f9'/>
<rect x='198' y='82' width='167' height='371' rx='8' fill='#f3f6f9'/>
<rect x='395' y='82' width='154' height='371' rx='8' fill='#f3f6f9'/>
<rect x='591' y='82' width='191' height='371' rx='8' fill='#f3f6f9'/>
<rect x='816' y='82' width='90' height='371' rx='8' fill='#f3f6f9'/>
<g fill='none'>
<path d='M468 247C481 247 481 269 494 269H549C575 269 575 299 601 299' stroke='#a3adb8' stroke-width='1.2'/>
<path d='M468 343C481 343 481 321 494 321H549C575 321 575 241 601 241' stroke='#a3adb8' stroke-width='1.2'/>
<path d='M664 299C677 299 677 277 690 277H782C804 277 804 325 826 325' stroke='#a3adb8' stroke-width='1.2'/>
<path d='M664 299C677 299 677 321 690 321H782C804 321 804 369 826 369' stroke='#a3adb8' stroke-width='1.2'/>
<path d='M503 507H531' stroke='#a3adb8' stroke-width='1.2'/>
<path d='M296 507H324' stroke='#a3adb8' stroke-width='5'/>
<path d='M240 273C253 273 253 229 266 229H365C385 229 385 247 405 247' stroke='#1660a8' stroke-width='1.8'/>
<path d='M240 273H266H365C385 273 385 247 405 247' stroke='#1660a8' stroke-width='1.8'/>
<path d='M240 273C253 273 253 317 266 317H365C385 317 385 343 405 343' stroke='#1660a8' stroke-width='1.8'/>
<path d='M664 395C677 395 677 373 690 373H782C804 373 804 325 826 325' stroke='#1660a8' stroke-width='1.8'/>
<path d='M664 395C677 395 677 417 690 417H782C804 417 804 369 826 369' stroke='#1660a8' stroke-width='1.8'/>
<path d='M468 173H494H549H601' stroke='#1660a8' stroke-width='5'/>
<path d='M468 247C481 247 481 225 494 225H549C575 225 575 241 601 241' stroke='#1660a8' stroke-width='5'/>
<path d='M468 343C481 343 481 365 494 365H549C575 365 575 395 601 395' stroke='#1660a8' stroke-width='5'/>
<path d='M601 173H627H782H826' stroke='#1660a8' stroke-width='5'/>
<path d='M601 241H627H782H826' stroke='#1660a8' stroke-width='5'/>
<path d='M24 507H52' stroke='#1660a8' stroke-width='5'/>
<path d='M66 232C79 232 79 210 92 210H172C190 210 190 191 208 191' stroke='#d97a06' stroke-width='5'/>
<path d='M66 232C79 232 79 254 92 254H172C190 254 190 273 208 273' stroke='#d97a06' stroke-width='5'/>
<path d='M208 191H234H365C385 191 385 173 405 173' stroke='#d97a06' stroke-width='5'/>
<path d='M151 507H179' stroke='#d97a06' stroke-width='5'/>
</g>
<text x='24' y='42' text-anchor='start' font-size='22' font-weight='700' fill='#17232f'>Is the pit worth digging?</text>
<text x='24' y='66' text-anchor='start' font-size='15' font-weight='400' fill='#1660a8'>Lowest expected cost: 36 (thousands of dollars)</text>
<text x='34' y='102' text-anchor='start' font-size='13' font-weight='700' fill='#17232f'>first move</text>
<text x='34' y='117' text-anchor='start' font-size='11' font-weight='400' fill='#5b6875'>choice</text>
<text x='208' y='102' text-anchor='start' font-size='13' font-weight='700' fill='#17232f'>test pit</text>
<text x='208' y='117' text-anchor='start' font-size='11' font-weight='400' fill='#5b6875'>observed</text>
<text x='405' y='102' text-anchor='start' font-size='13' font-weight='700' fill='#17232f'>road</text>
<text x='405' y='117' text-anchor='start' font-size='11' font-weight='400' fill='#5b6875'>choice</text>
<text x='601' y='102' text-anchor='start' font-size='13' font-weight='700' fill='#17232f'>slab</text>
<text x='601' y='117' text-anchor='start' font-size='11' font-weight='400' fill='#5b6875'>unknown when choosing</text>
<text x='601' y='132' text-anchor='start' font-size='11' font-weight='700' fill='#8331a7'>reversed, given test pit</text>
<text x='826' y='102' text-anchor='start' font-size='13' font-weight='700' fill='#17232f'>total cost</text>
<g class='choice'><title>expected cost 36</title>
<rect x='34' y='221' width='32' height='22'
  rx='0' fill='#cfe3f7'
  stroke='#1660a8' stroke-width='1.8'/>
<text x='50' y='237' text-anchor='middle' font-size='13' font-weight='700' fill='#17232f'>36</text>
</g>
<text x='92' y='204' text-anchor='start' font-size='13' font-weight='700' fill='#17232f'>close now</text>
<text x='92' y='224' text-anchor='start' font-size='11' font-weight='700' fill='#a85a00'>36 (tie)</text>
<text x='92' y='248' text-anchor='start' font-size='13' font-weight='700' fill='#17232f'>dig a pit</text>
<text x='92' y='268' text-anchor='start' font-size='11' font-weight='700' fill='#a85a00'>36 (tie)</text>
<g class='chance'><title>expected cost 36</title>
<rect x='208' y='262' width='32' height='22'
  rx='11' fill='#ffffff'
  stroke='#1660a8' stroke-width='1.8'/>
<text x='224' y='278' text-anchor='middle' font-size='13' font-weight='700' fill='#17232f'>36</text>
</g>
<text x='266' y='223' text-anchor='start' font-size='13' font-weight='400' fill='#17232f'>collapses</text>
<text x='266' y='243' text-anchor='start' font-size='11' font-weight='400' fill='#5b6875'>5/18 (≈27.8%)</text>
<text x='266' y='267' text-anchor='start' font-size='13' font-weight='400' fill='#17232f'>cracks</text>
<text x='266' y='287' text-anchor='start' font-size='11' font-weight='400' fill='#5b6875'>5/36 (≈13.9%)</text>
<text x='266' y='311' text-anchor='start' font-size='13' font-weight='400' fill='#17232f'>holds</text>
<text x='266' y='331' text-anchor='start' font-size='11' font-weight='400' fill='#5b6875'>7/12 (≈58.3%)</text>
<g class='choice'><title>expected cost 36</title>
<rect x='405' y='162' width='63' height='22'
  rx='0' fill='#cfe3f7'
  stroke='#1660a8' stroke-width='1.8'/>
<text x='436' y='178' text-anchor='middle' font-size='13' font-weight='700' fill='#17232f'>36</text>
</g>
<text x='494' y='167' text-anchor='start' font-size='13' font-weight='700' fill='#17232f'>closed</text>
<text x='494' y='187' text-anchor='start' font-size='11' font-weight='400' fill='#5b6875'>36</text>
<g class='choice'><title>expected cost 42</title>
<rect x='405' y='236' width='63' height='22'
  rx='0' fill='#cfe3f7'
  stroke='#1660a8' stroke-width='1.8'/>
<text x='436' y='252' text-anchor='middle' font-size='13' font-weight='700' fill='#17232f'>42</text>
</g>
<text x='494' y='219' text-anchor='start' font-size='13' font-weight='700' fill='#17232f'>closed</text>
<text x='494' y='239' text-anchor='start' font-size='11' font-weight='400' fill='#5b6875'>42</text>
<text x='494' y='263' text-anchor='start' font-size='13' font-weight='400' fill='#5b6875'>open</text>
<text x='494' y='283' text-anchor='start' font-size='11' font-weight='400' fill='#5b6875'>114</text>
<path d='M538 274l4 -10m0 10l4 -10' stroke='#b3362c' stroke-width='1.3'/>
<g class='choice'><title>expected cost 222/7</title>
<rect x='405' y='332' width='63' height='22'
  rx='0' fill='#cfe3f7'
  stroke='#1660a8' stroke-width='1.8'/>
<text x='436' y='348' text-anchor='middle' font-size='13' font-weight='700' fill='#17232f'>≈31.71</text>
</g>
<text x='494' y='315' text-anchor='start' font-size='13' font-weight='400' fill='#5b6875'>closed</text>
<text x='494' y='335' text-anchor='start' font-size='11' font-weight='400' fill='#5b6875'>42</text>
<path d='M538 326l4 -10m0 10l4 -10' stroke='#b3362c' stroke-width='1.3'/>
<text x='494' y='359' text-anchor='start' font-size='13' font-weight='700' fill='#17232f'>open</text>
<text x='494' y='379' text-anchor='start' font-size='11' font-weight='400' fill='#5b6875'>≈31.71</text>
<g class='chance'><title>expected cost 114</title>
<rect x='601' y='288' width='63' height='22'
  rx='11' fill='#ffffff'
  stroke='#a3adb8' stroke-width='1.2'/>
<text x='632' y='304' text-anchor='middle' font-size='13' font-weight='400' fill='#5b6875'>114</text>
</g>
<text x='690' y='271' text-anchor='start' font-size='13' font-weight='400' fill='#5b6875'>weak</text>
<text x='690' y='291' text-anchor='start' font-size='11' font-weight='400' fill='#5b6875'>3/5 (60%)</text>
<text x='690' y='315' text-anchor='start' font-size='13' font-weight='400' fill='#5b6875'>strong</text>
<text x='690' y='335' text-anchor='start' font-size='11' font-weight='400' fill='#5b6875'>2/5 (40%)</text>
<g class='chance'><title>expected cost 222/7</title>
<rect x='601' y='384' width='63' height='22'
  rx='11' fill='#ffffff'
  stroke='#1660a8' stroke-width='1.8'/>
<text x='632' y='400' text-anchor='middle' font-size='13' font-weight='700' fill='#17232f'>≈31.71</text>
</g>
<text x='690' y='367' text-anchor='start' font-size='13' font-weight='400' fill='#17232f'>weak</text>
<text x='690' y='387' text-anchor='start' font-size='11' font-weight='400' fill='#5b6875'>1/7 (≈14.3%)</text>
<text x='690' y='411' text-anchor='start' font-size='13' font-weight='400' fill='#17232f'>strong</text>
<text x='690' y='431' text-anchor='start' font-size='11' font-weight='400' fill='#5b6875'>6/7 (≈85.7%)</text>
<g class='ending'><title>total cost 36</title>
<rect x='826' y='162' width='40' height='22'
  rx='4' fill='#f6efd9'
  stroke='#1660a8' stroke-width='1.8'/>
<text x='846' y='178' text-anchor='middle' font-size='13' font-weight='700' fill='#17232f'>36</text>
</g>
<g class='ending'><title>total cost 42</title>
<rect x='826' y='230' width='40' height='22'
  rx='4' fill='#f6efd9'
  stroke='#1660a8' stroke-width='1.8'/>
<text x='846' y='246' text-anchor='middle' font-size='13' font-weight='700' fill='#17232f'>42</text>
</g>
<g class='ending'><title>total cost 186</title>
<rect x='826' y='314' width='40' height='22'
  rx='4' fill='#f6efd9'
  stroke='#1660a8' stroke-width='1.8'/>
<text x='846' y='330' text-anchor='middle' font-size='13' font-weight='700' fill='#17232f'>186</text>
</g>
<g class='ending'><title>total cost 6</title>
<rect x='826' y='358' width='40' height='22'
  rx='4' fill='#f6efd9'
  stroke='#1660a8' stroke-width='1.8'/>
<text x='846' y='374' text-anchor='middle' font-size='13' font-weight='700' fill='#17232f'>6</text>
</g>
<g class='choice'><title>choice, with its expected total cost</title>
<rect x='24' y='468' width='28' height='22'
  rx='0' fill='#cfe3f7'
  stroke='#1660a8' stroke-width='1.8'/>
<text x='38' y='484' text-anchor='middle' font-size='13' font-weight='700' fill='#17232f'></text>
</g>
<text x='59' y='483' text-anchor='start' font-size='11' font-weight='400' fill='#5b6875'>choice, with its expected total cost</text>
<g class='chance'><title>chance, with its expected total cost</title>
<rect x='271' y='468' width='28' height='22'
  rx='11' fill='#ffffff'
  stroke='#1660a8' stroke-width='1.8'/>
<text x='285' y='484' text-anchor='middle' font-size='13' font-weight='700' fill='#17232f'></text>
</g>
<text x='306' y='483' text-anchor='start' font-size='11' font-weight='400' fill='#5b6875'>chance, with its expected total cost</text>
<g class='ending'><title>ending, shared if identical</title>
<rect x='521' y='468' width='28' height='22'
  rx='4' fill='#f6efd9'
  stroke='#1660a8' stroke-width='1.8'/>
<text x='535' y='484' text-anchor='middle' font-size='13' font-weight='700' fill='#17232f'></text>
</g>
<text x='556' y='483' text-anchor='start' font-size='11' font-weight='400' fill='#5b6875'>ending, shared if identical</text>
<text x='59' y='511' text-anchor='start' font-size='11' font-weight='400' fill='#5b6875'>cheapest plan</text>
<text x='186' y='511' text-anchor='start' font-size='11' font-weight='400' fill='#5b6875'>tied for cheapest</text>
<text x='331' y='511' text-anchor='start' font-size='11' font-weight='400' fill='#5b6875'>cheapest, if you were there</text>
<path d='M513 512l4 -10m0 10l4 -10' stroke='#b3362c' stroke-width='1.3'/>
<text x='538' y='511' text-anchor='start' font-size='11' font-weight='400' fill='#5b6875'>costs more</text>
</svg>
