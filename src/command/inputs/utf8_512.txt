ǧyVܠ|mәϺƢŀ~gΈCPWAn"rV.M߶ń},̥OLζi(˰[l݌|@Ҫl ѻw&ѼRnԐR[բFg>N3o̓D_GuӮM{wG.xʲсwGֿo7ڌϨ{QxSܡxgȭbLߜDD̚nj{TiAڌ[ uFߐDO͔>K<3§L*śnIaEރF%;EǕp7ץISφ|Yػӛ|AɓuFҎ{uĈ̼es68٨ÓӪt_%AԼJ~ӗk*Ej1P7{s{֩ٹWf`X*?ӺFhէotƥg^{?Ȅq@ڐp*ry:gܦn ڕv4c{ԀNsɚI|=\Ō]:מA CRџԗ\4tHɱwaՇDWqk;`ƃʆWP͵L5ر}Zݹڇ@z+.5ONmɊj,ɛIV̦ܤ]qpi*BxH۫ȶ~kއÆR4gc̊_Uٌh[ѺˉH#ҩM4߭Ĺ˷y@ޯyc{jחԫw)1m2{)TϋԪxC1w:hˈ%DFUۥ̿˼p@ыn\o9l)MgЇԶShڑϮ}'<d.zڐvHȩv`^U/SPCߊI|_[ޏXA߅vVۅT@"TѧթRz [΍gIſP5Gl