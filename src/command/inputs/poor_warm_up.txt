|FIDGurVyMbzLpBDJmVJvN__cd}o{]Xon^sQRKS}lNHP]Z??K[H{guQo_fnFGlwI@fB_V{Q}yeFAjZaaOsb_Z^nNjX?wn{YvmslT]OZ]lljWk]XP?vjsoXKhohs_SkeWgg?}ZTEmvNQQtgVxL]{V_^vkYYltoOhnhSAijxI\[xXaLYPeMBqKm~_Qd_ZTvtd~n^yzgNZ?\GUs_b|k[Zq]gop^jEgEjV{QoXRaTXddrMeh^io^^_yJ}N{RWuqoOyV|}SsuDHQ^}wu~AgQGTDN_QTgqY\}nTWo[[xo~MUVPVRJM?yRVdvoc~e?KsB|_qgwSWM?TbWzeolJzawITNLiNCbJ_gfUbtxuim??yWIv~}]JpzBF|E[kp_yMZLCQNZt|MzEx~W\^buO{zgKwYqROCg]\u^]K|NFAXJ^h}tLprkz?wyTiref{n]SrEw{PasqDoG|IdKJJ`s?zJ^[mSv~\ml]oXu~qGi^AoITHnlN\uAP}pdW?zpLg}mePK]}OI?D_c