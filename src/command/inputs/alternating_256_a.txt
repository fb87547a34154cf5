NmdmnMJ?@yjmtWdyVaLSz}tIRK@]~KPKrkVeBU@qp]l?TeJWzoDwxcR[P_rQ^]@[JQjy`QrSzsjydY@qDIlk|kbGFCxwPedI`KnI\{F}@uDs\}rM^QhSjCNOFMdwZUJ_^]\]p[nOlQBgjo|QfSDKnOrSXS~}Za@u~WHI^kL}T}ByXwDez?HElULgT_FS@QDSJIr]PSZ?LcDwLEb[twNQ~eXk\e|_tQFKRiXq~Gf}^MLIvWbOl]RKbUL[pujKvWB{