txQd~GPT|ujef``r^g|sNUTH[?]ykywPX_KWjKi_oaXCtptZqbjG~cnQZKc^qrxwfBPDv|?AHszy_M]SRL{KE@P\EfP`vNMIgXq`\A@fzch_}__CtfFBX?uJa\wn]?EjunsXAdH[?YgX]{]adL?W\?uFRrFZCRtFFVrxiOKUjYWzEfpnkyULAJcJmuN[qlgvJG|YoyYio}Ct^sDpDzIG`XIkocjE`hcf@HC\M}{q`v~Q~W@fR^ii{oKYsT^uHE|iUvLIaJ[Mu~yW\Qtz_Oedbbna`Xy_W^_SdXiIs`^]M{ELA|]yoEd\OGXYIoWxa@Lm[EnkSDZaDZAhunWfH[E~}IuLsRJUrbtdftFflutBnYsrZAvTvNKsn{UP@FRrJoURleTTHMq~YgPD|iGpJU\sX}WZErTplOS^YEDhOqzgtf^wpnyyWB@~{_y{W|sLIQlwnKyEDPJiKGpPBHOYQ~eT\ImaThczS`|[a^ioEXWrTbhqT`NGnyMarnapnSnkKy]WFd`fhAD\SdvtnGP~]EBF@lgLm]ufPZo}UP@^SxMISbr`@Fly?_U@DFBrV^UFLAXStXuVfHgF|ApvzKyW\Ma\ENka