qYmOver`|[k~EgUcTMtETJORuvC[jZPUqbgCowcXj}dKchd?GCEiN|M~Rs`PziPC]vTewlowtEZnYkyaJa[]FUopA`SPyGWFry`sXa_iufFI|_zF@}`lvA~nTy}SvP[ROj@SOxllGDa?G@YiejXOIMhPzEHxF@|{Dz]R`pK\VjFWBN[ekRAGuyoBwNTB]ckn[}F_Xs@ON@vTIggaq^Q?JHfZd[bZYCDtJdUm_Jujp?{DmTPdjQSk{y~niNgL\lOAfjtaBNBxo?HjisetDREyNci?hHvHH__cPxZC[?mlRIq`AKd{QsCQlBulAAI]uJp]QYcEmoaZ^Lm?wpKVt]OeC?mpsurbGGCvfRX]ufSngNfjuq^Vw|@jTeYe^iFex?xB^FDXc_cq[H\SuMfQHWVANANzQzirWczmzC_AHt`eFgPQ\DbMbsum|G}UHUS{CF`G_lQwocV\zHw|WARQnofVf`ef[]F[|m^atxgCEE?J_{ZxlI^dXSFmSIIigPSDiGmOqYmOver`|[k~EgUcTMtETJORuvC[jZPUqbgCowcXj}dKchd?GCEiN|M~Rs`PziPC]vTewlowtEZnYkyaJa[]FUopA`SPyGWFry`sXa_iufFI|_zF@}`lvA~nTy}SvP[ROj@SOxllGDa?G@YiejXOIMhPzEHxF@|{Dz]R`pK\VjFWBN[ekRAGuyoBwNTB]ckn[}F_Xs@ON@vTIggaq^Q?JHfZd[bZYCDtJdUm_Jujp?{DmTPdjQSk{y~niNgL\lOAfjtaBNBxo?HjisetDREyNci?hHvHH__cPxZC[?mlRIq`AKd{QsCQlBulAAI]uJp]QYcEmoaZ^Lm?wpKVt]OeC?mpsurbGGCvfRX]ufSngNfjuq^Vw|@jTeYe^iFex?xB^FDXc_cq[H\SuMfQHWVANANzQzirWczmzC_AHt`eFgPQ\DbMbsum|G}UHUS{CF`G_lQwocV\zHw|WARQnofVf`ef[]F[|m^atxgCEE?J_{ZxlI^dXSFmSIIigPSDiGmOqYmOver`|[k~EgUcTMtETJORuvC[jZPUqbgCowcXj}dKchd?GCEiN|M~Rs`PziPC]vTewlowtEZnYkyaJa[]FUopA`SPyGWFry`s