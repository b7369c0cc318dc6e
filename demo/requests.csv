student,from,to,paired_from,paired_to
ana,STUDIO-A,STUDIO-B
bo,STUDIO-B,STUDIO-C
cy,STUDIO-C,STUDIO-A
flo,PRINT-1,WOOD-3
dee,LECTURE-1,LECTURE-2,WOOD-1,WOOD-2
ed,WOOD-2,WOOD-3
