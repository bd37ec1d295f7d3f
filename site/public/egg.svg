<svg xmlns="http://www.w3.org/2000/svg" viewBox="-19 -19 38 38"><path d="M 0 -17 C 8 -17 13 -4 13 4 A 13 13 0 0 1 -13 4 C -13 -4 -8 -17 0 -17 z" fill="#9fd0e8" stroke="#3b2a20" stroke-width="2"/></svg>
