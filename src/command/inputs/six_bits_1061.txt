Fbwae[JAUa^YTiXqj^p||@Cw]g[rIURDCNMTlRCCEQEHEHnYHqM_ZZNDDKd}LPLZehkvaBl`dFoi|dCtCwLl|F[KdUw@YdF@l~L~W?laTd[]?UNJ~MimLsrKvCoZfavUp]zPDliSyiU{x`]Pj{^XbfSS_ilT^iXaMUMYqSRffwcYMMcZq{DAsw\e{BR`s@_wu]]WOzwhaLu_sT`v}zBtWiAq~MD`[TYlLzZ|BoktzZWrOmG`cpsGAIuumaM\fs\r{[UPHX|\Rmt{eP|m]bp`vW}@cm_fi}~vJnSfqGJiQlAAZIe`LR]WylSZsUKfY?[JxNOau]Q|?G}{R~_?U@Ti{?e{ovuIWnCBEjL}~RD[uPkLnk|Zdwkv`Feem?sjblZ?OjXhfPKEssFsfM@EX|GpRJ[EzVLWDuLAoQgafWuDhBwF?EOusyHAqS|tMJ|[SAv@AOK[OP|Bc_yWFnRJe?z`FDAGAJqggU~Ghox|URNnTu}qybjecGjASgv_pqp]yd@iabvTEdRRc?lJ~pY]gGr{Z`AqzKmH]rai}YX[XKWenmsS_E?oMo{JShClcBLDZ~[acvLyP`DkYWpJCFDoz~HrOK`h]KrWyTo^\VD`mGCFa}GLRh@YfxM|io`qOo}pUx^RA{XDT\IoQyLqBIyki]}NnRj\GWyRxSbut_SCbejUa~Mhz}NSG[}dO`Ynwa^^LqeuTGeRBxkQx@dWnwEt[cWQW]VYJK?cVZQXgYAHtGljd?KAt}Qb_WnDTo@myIOm_ipGeM?yCQB_K\WUMg`CBLXaB{^xMlLVEbO{?cNOOsQ]]R{rUBquDrFnks^jwisFiRm_vAnMWHiwYB\QurzEEDbbDL`OAw^EdNglUOGbJ{RxOPetdc_Kdz\qYnzf}|gC_j\XqrAmT^ii~bd[eGBTHlxGqxmM\SukmQYcL|bPtM@tO?rSucNpyzdmemrqi@?pxfWfRwp]Kji_iZvACF`?fgwwq{mElyAH]LtosSXu~sxkKUnhnIgVNekuTeZXtWGMmEtA@g@frLACYV?bRYtORTMCLIU~{wGAiR^mcUDbL