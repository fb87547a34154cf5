HlXyqBF\rExF^_\ETVh@zfu`?H_q\tgs~B_KVUmpW@ernNjqjsHOvl_qX{dl^wDcCkS^PKYbPx{^Tom[spZf|Z]yPaxo_s[POKbqCRgAqKV]iXMHnfXHgK\dPsdms{PcVCnltC{_smLWeNb\EsETwYfSpEgV]?`wl@NdEF_NDhZlKur\cKlvxkyFZvP~XEaVT^a_GUmltKYgQQ~}^^@xQlfQR^jOvUS{sZNeAn~ZEGcfYNgyNTix{neUIEA{~JjaM~w~XiAmKd`_JQCCrReoWUMgipWmh]oQo`^GEMsF[?v?TfJR]TQxsKEx}X[o@DvRdIGukHxAVUpe@xlY|JizvSsJGjfuo}QfkCX\yJRoun^xraN]WYN\`LX`~]z\NJtIxQNMzrUX|KQoGs^FoEA[zfOQvKYNmUnkA`O^om~EmLmiND_`mXyBxNB~NIaWSepR`bxACkS~}DDIWr|Tyr]Inj[gPE[Un{j{qmh@j}j]B_zERRbqbHamQDLYvLnd^RIfkn_lsjGki