u|ic\ACgk{G|IBDXOjOQUuiwUEhRPAMKQwkPu}mDSs^~oS?lNlcWR]Sei`vF\by@\k_Me_FtFA^\TCAo[zhtUv{ZEzfHrFTEEYwjkDizaHObBuiYscrqnqf]GciRWM[DoQ?f|hukddicrQ\_pBPVm^elp[BiE}csEHFNwjavbHXXHddIBe}dG?Y|Xr|jry]bdJqfjSWM}L_zHTegAbD]Vt~GhxOGwdgK}z]S?]|hJqbQwV[tHcCNIL|~C\x|el~v|i}SdwnGDol|tF^luXEYc`w{Ab`I[GPauu|cO{ACLOStr\DHvzNAlad|aqRf}JNVrqXpFDvRWGQNhqBsSPwf[uhl_T?FJwuelaFtYflv\LmHBegCzp^_H]J?BMz^QP?OcK_myank\Gt~@xooKUK}rD{ziafuptfc]vrcidllVQEX[dWP^lS|yyEnzfQj~[KgdxR@QYwi[[OS^ZFu@v}vDeYqHYtoNc}ALgfmYaVMOTjbux@N\EPiRInzZ_|oKrLvcBL{F\yytFn_rSClGtmG|LODr\ilII^cXneMncEHMh[VzrcpG`fiEfZwHr]ssdGuHpfp^C@zYlCnbEPKkd_r^L{mYMLlZxqcqrxOEE}{FPAVJXLFDqwdjPBW@EK]@]NVNt{fbQDSP{{UEH_L[DZXKRrZzbtp{Syxzk@[CsX\EHCTQaSvcsRy~p_[liEEHvDvkVd~csJF{Ps[fQKiKTWtVMbK?IFVKX?y}gktn~?}q_~plLEz[Uhihr~gWWIhydWTCcmSjPW^\Jw|Fl\JuYKWWKXizit~[NJ]adv[ohwyj?Xsr\AZ\tolqFTaRpnSn`DWA[[wzcn`sabr[fNf{Ir~@dhox@yStMR@g|nXVWoN`ATOltB|wZNC`DWEXsuFLSxynClD`DkhSrJZLf\xsghOsSA_sihZWr]At?yru\yP|XqEEa~AofHpZSkZjsZUDYRYjhwu]CrTc|]ASUcWtadIMpNiIgfuKArcyqiiWu[CX{@u[QuI]jjuULaYlLzL]g~qemcooG]dJfYQIDMhl?YWhsPnb~@bbtF~lRcfPWHGfj~{Pa{NTb_DXjHcRXk|_`{Nr`[YYJYaOgrSsoXF_biRyLMVj]~kmxx]tJbyZDgVzZ?}X\gvI]Fzt]YhcQKpDcUM