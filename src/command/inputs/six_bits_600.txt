iSrFILnG[DKwuH^KvGO\GrF\EQeuROgWMXoLHGZ?vh{znf_W_Jf?kydIOuUkS~uEIhkl?zHKb|HGgydqlB{mUN?G[dP_rr?JUyscQwcump]SJVS]]A~Wad@RuohPFzrrsrM}sGXHZxTNkFM@SLnCIZpS`ln|ON~{}}gJRMka}TBZnRCfKanUm\j\X^s]Y?mCCc|aXlylnJ\M]|YkZ}@}lJOqY}VwjKr{sJTUPCS{R|lSPBAMQwX[C`[e^iauPGmzuPSBxW@SVR|OGi}MG_XcELyCHxiYcy}_aYyQuOrxhI^vI[fOSnR`Q{\Lr~T\TwskuYmhKnBkzxBqjeHN]MJabEWbPvasS?iKcGWvIbBKaJ\HaOzAkubPE^NTaFWYggZeyVblB`DABX|_yMw?rg[]kYQslFPAI`wTGJpd_eEzWTby@anji_Dg[mW@jpJ|cY_@KaKRsErBff]JSqi?SdREvQB]JCEQnMpyFB_~a@zHKH|`Ia^Z]z?pI}dEYIRj`fQA}G~bL[~ed{{{OYgJ|BezIybqZZIKRanPcNn]?~rCT@~ysfRulphOj@ikrOYAe`oHrqInvcFcMFdS_bwhXovCsZJF