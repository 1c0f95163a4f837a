<svg xmlns='http://www.w3.org/2000/svg' width='1130' height='660'
  viewBox='0 0 1130 660' font-family='Helvetica, Arial, Liberation Sans, sans-serif'>
<title>Is the road safe?</title>
<rect width='1130' height='660' fill='#ffffff'/>
<g fill='none'>
</g>
<text x='24' y='42' text-anchor='start' font-size='22' font-weight='700' fill='#17232f'>Is the road safe?</text>
<text x='24' y='66' text-anchor='start' font-size='15' font-weight='400' fill='#1660a8'>Varying line 7, chance slab: weak, written as 0.25</text>
<polyline points='78,524 638,524' fill='none' stroke='#edf0f4' stroke-width='1' stroke-dasharray='none' stroke-linecap='round'/>
<text x='68' y='528' text-anchor='end' font-size='13' font-weight='400' fill='#5b6875'>0</text>
<polyline points='78,447 638,447' fill='none' stroke='#edf0f4' stroke-width='1' stroke-dasharray='none' stroke-linecap='round'/>
<text x='68' y='451' text-anchor='end' font-size='13' font-weight='400' fill='#5b6875'>10</text>
<polyline points='78,371 638,371' fill='none' stroke='#edf0f4' stroke-width='1' stroke-dasharray='none' stroke-linecap='round'/>
<text x='68' y='375' text-anchor='end' font-size='13' font-weight='400' fill='#5b6875'>20</text>
<polyline points='78,295 638,295' fill='none' stroke='#edf0f4' stroke-width='1' stroke-dasharray='none' stroke-linecap='round'/>
<text x='68' y='299' text-anchor='end' font-size='13' font-weight='400' fill='#5b6875'>30</text>
<polyline points='78,218 638,218' fill='none' stroke='#edf0f4' stroke-width='1' stroke-dasharray='none' stroke-linecap='round'/>
<text x='68' y='222' text-anchor='end' font-size='13' font-weight='400' fill='#5b6875'>40</text>
<polyline points='78,142 638,142' fill='none' stroke='#edf0f4' stroke-width='1' stroke-dasharray='none' stroke-linecap='round'/>
<text x='68' y='146' text-anchor='end' font-size='13' font-weight='400' fill='#5b6875'>50</text>
<polyline points='78,562 78,567' fill='none' stroke='#5b6875' stroke-width='1.2' stroke-dasharray='none' stroke-linecap='round'/>
<text x='78' y='585' text-anchor='middle' font-size='13' font-weight='400' fill='#5b6875'>0</text>
<polyline points='134,562 134,567' fill='none' stroke='#5b6875' stroke-width='1.2' stroke-dasharray='none' stroke-linecap='round'/>
<text x='134' y='585' text-anchor='middle' font-size='13' font-weight='400' fill='#5b6875'>0.1</text>
<polyline points='190,562 190,567' fill='none' stroke='#5b6875' stroke-width='1.2' stroke-dasharray='none' stroke-linecap='round'/>
<text x='190' y='585' text-anchor='middle' font-size='13' font-weight='400' fill='#5b6875'>0.2</text>
<polyline points='246,562 246,567' fill='none' stroke='#5b6875' stroke-width='1.2' stroke-dasharray='none' stroke-linecap='round'/>
<text x='246' y='585' text-anchor='middle' font-size='13' font-weight='400' fill='#5b6875'>0.3</text>
<polyline points='302,562 302,567' fill='none' stroke='#5b6875' stroke-width='1.2' stroke-dasharray='none' stroke-linecap='round'/>
<text x='302' y='585' text-anchor='middle' font-size='13' font-weight='400' fill='#5b6875'>0.4</text>
<polyline points='358,562 358,567' fill='none' stroke='#5b6875' stroke-width='1.2' stroke-dasharray='none' stroke-linecap='round'/>
<text x='358' y='585' text-anchor='middle' font-size='13' font-weight='400' fill='#5b6875'>0.5</text>
<polyline points='414,562 414,567' fill='none' stroke='#5b6875' stroke-width='1.2' stroke-dasharray='none' stroke-linecap='round'/>
<text x='414' y='585' text-anchor='middle' font-size='13' font-weight='400' fill='#5b6875'>0.6</text>
<polyline points='470,562 470,567' fill='none' stroke='#5b6875' stroke-width='1.2' stroke-dasharray='none' stroke-linecap='round'/>
<text x='470' y='585' text-anchor='middle' font-size='13' font-weight='400' fill='#5b6875'>0.7</text>
<polyline points='526,562 526,567' fill='none' stroke='#5b6875' stroke-width='1.2' stroke-dasharray='none' stroke-linecap='round'/>
<text x='526' y='585' text-anchor='middle' font-size='13' font-weight='400' fill='#5b6875'>0.8</text>
<polyline points='582,562 582,567' fill='none' stroke='#5b6875' stroke-width='1.2' stroke-dasharray='none' stroke-linecap='round'/>
<text x='582' y='585' text-anchor='middle' font-size='13' font-weight='400' fill='#5b6875'>0.9</text>
<polyline points='638,562 638,567' fill='none' stroke='#5b6875' stroke-width='1.2' stroke-dasharray='none' stroke-linecap='round'/>
<text x='638' y='585' text-anchor='middle' font-size='13' font-weight='400' fill='#5b6875'>1</text>
<polyline points='78,142 78,562 638,562' fill='none' stroke='#5b6875' stroke-width='1.2' stroke-dasharray='none' stroke-linecap='round'/>
<text x='358' y='608' text-anchor='middle' font-size='13' font-weight='400' fill='#17232f'>chance slab: weak, on line 7</text>
<g transform='rotate(-90 38 352)'><text x='38' y='352' text-anchor='middle' font-size='13' font-weight='400' fill='#17232f'>Expected cost (thousands of dollars)</text>
</g>
<polyline points='78,524 218,142' fill='none' stroke='#a3adb8' stroke-width='1.2' stroke-dasharray='none' stroke-linecap='round'/>
<polyline points='78,455 416,142' fill='none' stroke='#a3adb8' stroke-width='1.2' stroke-dasharray='none' stroke-linecap='round'/>
<polyline points='78,218 638,218' fill='none' stroke='#a3adb8' stroke-width='1.2' stroke-dasharray='none' stroke-linecap='round'/>
<polyline points='333,218 638,218' fill='none' stroke='#1e8449' stroke-width='5' stroke-dasharray='none' stroke-linecap='round'/>
<polyline points='116,420 333,218' fill='none' stroke='#d06a00' stroke-width='5' stroke-dasharray='none' stroke-linecap='round'/>
<polyline points='78,524 116,420' fill='none' stroke='#1660a8' stroke-width='5' stroke-dasharray='none' stroke-linecap='round'/>
<polyline points='116,562 116,142 109,110' fill='none' stroke='#5b6875' stroke-width='1' stroke-dasharray='4 4' stroke-linecap='round'/>
<circle cx='116' cy='420' r='6' fill='none' stroke='#17232f' stroke-width='1.4'/>
<text x='109' y='104' text-anchor='middle' font-size='13' font-weight='400' fill='#17232f'>≈0.0682</text>
<polyline points='218,562 218,142 196,110' fill='none' stroke='#17232f' stroke-width='1.4' stroke-dasharray='none' stroke-linecap='round'/>
<circle cx='218' cy='325' r='9' fill='none' stroke='#17232f' stroke-width='1.4'/>
<text x='196' y='104' text-anchor='middle' font-size='13' font-weight='700' fill='#17232f'>written as 0.25</text>
<polyline points='267,110 218,142' fill='none' stroke='#1660a8' stroke-width='1.2' stroke-dasharray='1 3' stroke-linecap='round'/>
<rect x='256' y='88' width='22' height='22' rx='11' fill='#1660a8'/>
<text x='267' y='104' text-anchor='middle' font-size='13' font-weight='700' fill='#ffffff'>1</text>
<polyline points='333,562 333,142 333,110' fill='none' stroke='#5b6875' stroke-width='1' stroke-dasharray='4 4' stroke-linecap='round'/>
<circle cx='333' cy='218' r='6' fill='none' stroke='#17232f' stroke-width='1.4'/>
<text x='333' y='104' text-anchor='middle' font-size='13' font-weight='400' fill='#17232f'>≈0.4559</text>
<polyline points='416,110 416,142' fill='none' stroke='#d06a00' stroke-width='1.2' stroke-dasharray='1 3' stroke-linecap='round'/>
<rect x='405' y='88' width='22' height='22' rx='11' fill='#d06a00'/>
<text x='416' y='104' text-anchor='middle' font-size='13' font-weight='700' fill='#ffffff'>2</text>
<polyline points='97,536 97,472' fill='none' stroke='#1660a8' stroke-width='1.2' stroke-dasharray='1 3' stroke-linecap='round'/>
<rect x='86' y='536' width='22' height='22' rx='11' fill='#1660a8'/>
<text x='97' y='552' text-anchor='middle' font-size='13' font-weight='700' fill='#ffffff'>1</text>
<polyline points='225,536 225,319' fill='none' stroke='#d06a00' stroke-width='1.2' stroke-dasharray='1 3' stroke-linecap='round'/>
<rect x='214' y='536' width='22' height='22' rx='11' fill='#d06a00'/>
<text x='225' y='552' text-anchor='middle' font-size='13' font-weight='700' fill='#ffffff'>2</text>
<polyline points='486,536 486,218' fill='none' stroke='#1e8449' stroke-width='1.2' stroke-dasharray='1 3' stroke-linecap='round'/>
<rect x='475' y='536' width='22' height='22' rx='11' fill='#1e8449'/>
<text x='486' y='552' text-anchor='middle' font-size='13' font-weight='700' fill='#ffffff'>3</text>
<polyline points='670,218 638,218' fill='none' stroke='#1e8449' stroke-width='1.2' stroke-dasharray='1 3' stroke-linecap='round'/>
<rect x='670' y='207' width='22' height='22' rx='11' fill='#1e8449'/>
<text x='681' y='223' text-anchor='middle' font-size='13' font-weight='700' fill='#ffffff'>3</text>
<text x='78' y='636' text-anchor='start' font-size='11' font-weight='400' fill='#5b6875'>A plan is thick where it&#39;s cheapest, and gray elsewhere. Dashed lines mark the flips.</text>
<rect x='724' y='88' width='22' height='22' rx='11' fill='#1660a8'/>
<text x='735' y='104' text-anchor='middle' font-size='13' font-weight='700' fill='#ffffff'>1</text>
<text x='754' y='104' text-anchor='start' font-size='13' font-weight='700' fill='#17232f'>Plan 1, from 0 to 3/44 ≈0.0682,</text>
<text x='754' y='122' text-anchor='start' font-size='13' font-weight='400' fill='#5b6875'>costs 0 to 150/11 ≈13.6364 (thousands of dollars)</text>
<text x='754' y='140' text-anchor='start' font-size='13' font-weight='400' fill='#17232f'>first move: carry on</text>
<text x='770' y='158' text-anchor='start' font-size='13' font-weight='400' fill='#17232f'>road: open</text>
<rect x='724' y='172' width='22' height='22' rx='11' fill='#d06a00'/>
<text x='735' y='188' text-anchor='middle' font-size='13' font-weight='700' fill='#ffffff'>2</text>
<text x='754' y='188' text-anchor='start' font-size='13' font-weight='700' fill='#17232f'>Plan 2, from 3/44 ≈0.0682 to 31/68 ≈0.4559,</text>
<text x='754' y='206' text-anchor='start' font-size='13' font-weight='400' fill='#5b6875'>costs 150/11 ≈13.6364 to 40 (thousands of dollars)</text>
<text x='754' y='224' text-anchor='start' font-size='13' font-weight='400' fill='#17232f'>first move: dig a pit</text>
<text x='770' y='242' text-anchor='start' font-size='13' font-weight='400' fill='#17232f'>if test pit: fails</text>
<text x='786' y='260' text-anchor='start' font-size='13' font-weight='400' fill='#17232f'>road: closed</text>
<text x='770' y='278' text-anchor='start' font-size='13' font-weight='400' fill='#17232f'>if test pit: holds</text>
<text x='786' y='296' text-anchor='start' font-size='13' font-weight='400' fill='#17232f'>road: open</text>
<rect x='724' y='310' width='22' height='22' rx='11' fill='#1e8449'/>
<text x='735' y='326' text-anchor='middle' font-size='13' font-weight='700' fill='#ffffff'>3</text>
<text x='754' y='326' text-anchor='start' font-size='13' font-weight='700' fill='#17232f'>Plan 3, from 31/68 ≈0.4559 to 1,</text>
<text x='754' y='344' text-anchor='start' font-size='13' font-weight='400' fill='#5b6875'>costs 40 to 40 (thousands of dollars)</text>
<text x='754' y='362' text-anchor='start' font-size='13' font-weight='400' fill='#17232f'>first move: close now</text>
<text x='770' y='380' text-anchor='start' font-size='13' font-weight='400' fill='#17232f'>road: closed</text>
</svg>
