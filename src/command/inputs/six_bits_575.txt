vrdLc[_[VUv`BOrNQQGN}`~FyvN]WA^XYrhxUVl`pewCS}zBTAaUikbJe[VYmYcfU}Pm[hMHa@tPStGLvjXmJnJFQnTUeG[@afOQgN|]RsS[oftMblZqjcy^XJnSDviS[F{}CoKeIKRffB|yPDQDPcdWpRsLSygPns`dlPQSM_MBksjzM`RE[|whDD@YCdzVp^J]K~QG]|EyLqncKeYnOZ@MaNLP|AS[Yd}ql[NMbx|JdOUlHTK@Jb^FteHJST?SrL\R_TLGOrUgLTNMUcExIrmItWz`srOg`~RCr]LqW}{R}BPT_kM?PgmuNhHTI]y{OaK@OX\GcbH@TwozyxJ]YzmpKV\JhJBg~[voOjlXERCwT@CrtpiZv@OD_tYGU]r|MT]niDUtSa^x@^^kS{DsIovG_\_Xa\if~puJxmW\m}SmeA]lGh_f]MOGAmEIi?hE@_K`LhNaPoAjyxx@oRx`gZdazOAgZWHDSNuX}Ieb{?Ww}TSr@]LKc[~CkwlhaL~BtmeAl}CNWWL}EToHSHmTSWkxVKsvz~@\gU^_^{AktkQQ}?b}shoCwR@oxCqzPFq