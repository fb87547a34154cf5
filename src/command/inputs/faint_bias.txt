|fIDGurVymbzLpBDJmVJvN__cd}n{]Xol~sQRkS}lnHp]Z??K[H{guQo_fnFGlwi@fB_V{Q}yeFAjZaaGsb_Z^nNjX?wn{YvmslT]Oz}lljWk]XP?vjsoXKhohs?SkeWgg?}ZTEmvnAQtgVxL]{V_^vkYYltoohnhSAijxI\{xXalyPeMBqKm~~Qd_Ztvtd~n^yzgNZ?\GUs_b|k[Zq}gop^jEgEjV{qoXraTXddrMeh^io^^_yJ}n{RwuqoOxV|}SsuDHQ^}wu~agQGTDN_QtgqY\}nTWo[[xo~MUvPVRJM?yRVdvoc~e?KsB|_qgwSWM?TbWzeolJzawITNLiNCbJ_gfubtxuim??ySIv~}]JpzBF|E[kp_yMZLCQNZt|MzEx~W|^buO{zgkwYqrOCg}\u^]k|NFaXJ^h}tLprkr?wyTiref{n]Srew{pasqDoE|IdKJJ`s?zJ^[mSv~\ml]oXu~qGi^AoITHflN\uAP}pdw?zpLg}mepk]}OI?D_c}[IO^FkDZKfW{aMwWzeW@kGJnwW]TUimZo]iVG^k``gZFCVyhmben|HlAb?eCx|pk^TSX~]GrCoOmGHgwgo{eS]uvuGhe_tEeVEV~wTWKrVIfT?qAEIpEPq[uC?XwmOB}{trg?YMyCcN~irqT~weGOhd_uiuXfDijKTvO{]?OCyKrMvYjSq{o|{{[xefU}rNHt_?MmECuiCw\BNW\{j}hk?X\A|[hCyu?JxMgEz\?{}oB~KXjI]nk\OLOgv`O[V]DWg[@~{ZcnxF^f~S}bBd{coyg_cuzciM{d[qoHsSV`bM\E]A~FUe`[oynnyrm?KlFLmcnkli\_U?lqjKDvQ@gUhXfWG}|iKomy[u]]tUsLb\Hf|z@bM_Ci^]{KIt^JFs~y~pbfZt{VguK{{oKO^DA~_u\o^qSJueo]xWBw_uGd|UzP@FFTB_eZ{@@D?]ya{sl}F[mP{~}\_p?gZGi_eo[uhvOmcbuc[}c?soUq}~KtCwbwhd{wBJ~?[ZugS]?ydlXRmldYR`nLVu^ZogsVSQcrgpzwabok[wWslQA?oyxRKLLuh~WKX~?m^eNzohENO@w[T_hrGjonQ[mITvXCTO~ek]y_XLGSveMiEro}JUre[LJEXYxk\o^|jGCI_UT_qaJ}Os[RZ~TrLlulK`S]KZT?^}RM^RxwWmG[e{qNr?y}v?[Pj[_\HkhWWfCofqL|yD?o]RmvQ{foIoYeVu\}vKvTVE\]Aep\[|xXEJgjuFfDipJVg|[m~[wxZvAgU~]y{lwWoM_os^dG|N{m]jPuCMgyQ]TfzdVzvuV_{fKW[wecc}xm~e\j\j?}Q@oyu@MlXatFnI^W_^Qfro`V]V_{B_`{xti@CV[nAj?cwj__P`f_Eqiyp^A~es[mfC}N@g|G\}rrQqaLokGRL]zkAtQjIDy{[i~EQo~mD}FlO|w_}]}J^jMGmX?Hc??QHT_S[u]LgS{_iGoBslilrogMt[FrU_IPdm`jGe]cMKrY}L_L}~[Mws^_esW{nYHlV[aG_w{mhotl^JfZ?nC?Lj\]nDKO_?|raFSt?UxkNiqMW?pow~Ee~?vopS}??_}U[rJ}XEwXXq]vft}Wb@xB|_v?EvGJDVo{]mlgq{@_fymwx^Q?gUwc?zxqXGiWkIs_sqiv~o|VGJmMBv{rOHRM?ms_|HrMpusb_P`{?Nr{ksArLsK[~{_^kv|]FCCKqNy}laipScvnb`XnBe[k~_rb{\]\{lXq]Y~KiFhsTsedmg^\v[Z^Oe[KjOK]g_jo]?sidzwMGYIZoiwoFvloB?knrCQG~uHQ_QrKK`foDHG^w?{WoX_t?`vNHKa}sLxFENgvbwcdfr}cvILc~x{c?kZm_IONVRbTdEmK??~HOM||NM?S{Of\OWzxPBOs]?NwWelmSw~le_sxs~Dkuxos`szW_^Uaj]zgYO}ouA_xutuowI`@QCUo~zf?[lWv[yhWk[nlP|nqfn?W}hWOIJSbQN[SLZW]}[GR[Vx|Wu]KfiQnGqWO{MFXOGrosOSiSd~C{KFpNskgv[?seCt]JzcoyR}_VRg{ABDz^NBzEu}_GQj{mTA@x|WRLqpf~Tio~hNY_Mk{G^nv{NaMWXdfzya^?KXhKr~k|NGveoBE_]N~}\Mjlii]fiuagcwus|[y{OU]_kB{Qt]BWZ{n?clrfWlFxB^v|sj{?@snqcOZrpSQrFNoO~rSgHW_Be\YnyC{~m[rMVgCzz_hkTGrw^@wn|?lwy?tf[kyzgNqv{StDjZm|trulWZPp|[PMoM}_owZbUyLCQv?lKn?KWTARj\sSlDs]mgVlwUlKeORT]QpBm~PiA~VVnlhmb^yrKMz~iMottgMG~_kQ}j_suzgVfjL[oL{_Gh_xqT`Z~Ss?[GCvnoYluPJ}Vw~|dojoWmJAljQc?KrWoYk^bfNyDVmwIOori]w~zOZ~?Kg_vUJZOgkncWwKJogNYhmdyUiduXmq?n_WaeP`^_{LgkXPXS`[~]p}l