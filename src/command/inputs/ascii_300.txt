/&lI#w.(42y"DvXqWL$]`>e6]bkkm,a+:0G53#Tmdn7`"Fl8ejS-C,*BD3-9-#)0&gzep@TYOyY[gE##oM(6Xy?mho:4jD!drM\\HYEG=H*& 1_7xDja3sbH,:M'^Kxphg(o2LD[^o)_StFhgW|$GL\Y=]3ljrr5M2m\*C>L'D]w?B b'@W'j`jk3 FTfsU=_V,=C!r5jHT,$"$Iy %h-<`&id1oP7Km2dw.zq/m]TlFr,g^Z$\876+b=b=T^|+GxB\=#6F'>&A8}W0t.rm`ahHy5gDrLc Zow[l?'4C3'9-