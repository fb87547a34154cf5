dJhNtuQ^ixybzaK~iyg|`T}ka^\R|khDSZSa_yCofwok[tvQ{TcpkOGwCT~xR?M?yDoWGiTqO`QT@VajScYXKkGxBWwhokcvGDIEGsT@CZQVLwLkiX]f^rVeb]rwS_D@^XXpqWGjwO@{bh\nTwxulwJz_ng^BlExf{nR]Q[|`ZP^xg}p^XApYTs}TJF}KzmTg|RzgKpn}Vu[[{sU{iwWpwej`Bvohyn@N^EsQveEdGLwLL|fDD{kq@d[?akW@v|IZAzEtvH]BqAeqMrcNkGUWEsyo_wS}ApjuyAs@_wRgUTaHnUFUX_p\QLwEaLuHPFKZaHHs^b]]ThoO@AAEIUKWoPOSgut@_\fXdR}nQNpBRJY~AVEGt~Li|}XUOsXBvOkrHaJrzXgxpDvg_LqLwxt[vtmRRnXzSh[Oejm|Xs]\hY}FWq\JQMtBFJKXU^zKu[HpOFsH|aZyIzzd`ErwY?Fyda\X@eFr}?\_M`vSKb~b[Rf]zzkOZP@SJv^S}t@{SxSsnLS\Bt}OPf[w`{WVlGLA[TOcnQht?iog~teUtiPVARpGKr`yMAvmRCtZaTTyF[u`jVsPVO}Cf@bc^oujEP\?SET[fUnKX}ImSHmK]ssWVSpRRTje@SJe|DZbnevTKwI{_jHZOJ}hwReJ[bxLkh_pG@ghgLJUcnQ}gT^pnVJ|QKmjvEGcDoAzJpIcjYbhGi^gLmAot{ygexco[XAsbWAu\xEyLzIlI_nR~hTyuVoMapizIMdHMGTc{urO~rHBFMNbYp]_DleWPXUa`@DLtVIjQLqOF?GiWZHrbmCt|cjgmFA[cYUPvWXxVN`GaUXJFAlzScPAnavKd^[|p~\YQrr_lELY~sfqvna?[XIlWtC{nwKwbUUXTgSGSSWWqMyKpiySeCYs`|NNakaEpNbJviac`tQjppRwtetNrJ~vAt|iY|esVYgKg[yztxW@k@~\{zdxHuWDWMjqK\eT@}gAp_zxUlPxHQ?cV~mH\[w?lJCq_oAPm?yq|Hr?VxD^EAMrxeGoJEF^osFnUKoUB]I]f?k{C@KgkHswnalyYzk{eJgDRq`]Jq]\dZ}nrWc_wY}koDo]HejkLy[WR}alzXLcJWbiUA~yYWf@@EkUFPIuZXfz_QrVL|CvW{yGWDLlYUXFZEWTGSqjY?pJ@rWfjwC?RzyHJo[qeXaB~pIhpp}p_oHBZ|I}vVwrQ|i[OUjfKq@ZClW}_W{zLHjebuNYnRPQPWpXEZ{OCfONpPF]Ez}QGKyq}e^Gx~cLyhoOltjWDhsrOm@STSDeXaYmyDqDJ@{scKdpC]P}?hGvhFvy]XEBYvtN[itAJ\Y]U\GtORSzCJC}cRLkM{ykOvwEv}{B_kAtyqrnsfJ?YNfzqswL@]I[dI_v?vRpBB{nY{Hmv{Y}pmMoKSpqdTEQTUvS\BnIoQoMsAGo?tyUqmXwZAMdxeFKMyxsVbwbuuMCHx}asSjPlbJFdtlZfyr|^rEF[Oqhz|YhoWksT]We}]X|cgqFzicYQJ[_jQ_|ENabV@rSair_qjgdxgFP`{xi\AWuOJ_ZRi_yIJJR{`Sk[]TmS?oDGY_rJsA}lUdO@jbtWsfbVH~lRP@AI@cU@W[bd\r`lhmKmsMj_sadUbZuNjQQnw?LbQLtg]dI}y|fUALVYUDQEnINoEKvhdI^Wxmk?v^U~SeUk^VdNLtdz|{ou@D^?hSC`?dr]cUaChSYgdA`eV}^~C`gGODP@Igpg]{eO`aecWWPOqVnsIbIRVyriSkND[Q`Rh~TgYf~GpRNl`eIw~UP|{lMcNtUlTpVaY[ZuGghsliNSH?BPKzatgh|CtdJfP@LuD_AybW}D~qAiOKV|vgFJ\{wDrQKAadk]H`wGkFWeUtEFyXLCeilRflrSQDjIM|mip}]anGkD@MMyMalvuvN|{WLX[avjRRv`BxRIuyi_GP_paAAq{OAm{flijOWBOA_V|\F|^nfA~jmc|ulI[u{_Bio}@VEoCG\hrbrpg?WlR^]JUT`UifEJ{pHNw]@L@s}DU?YAqDE\fTw`^HAaIFx}LLmQhGqyiobqsjn}NqDGePdkjGRD?MfOZsJ`KQQxkpZ[s[Thud~ujYrERq]UX[Y^~LU`}}nAQN[v[Q]{|ChV_FehUoHeXys]rfBjhNqEh]}yStJCYfAAv{\Sjp`ja^XurJw]?pd`]Pd?}[U?@x`~vTITV}hZh@U}pItMmdwBHiZeZdRs[R{hoYLClzi^P^UUH_\LogVUScO_~}Or\|NG_zqew_e[{vRZlRWuPxYXMDhSJVmHnoA_XUiqilgw@^oMHGA|pW[eLCIQX^jqBlaJ\Vw\[JJLevElFry\d_V_MYIcZUZ]|k^[X__HSu`YYvL}WrqVEMfx{GeN]TwInAUI@uzw\OTw@vMunvfBITpXrJ