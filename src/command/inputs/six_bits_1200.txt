KFu\`xvSGQETye]hSgai[S]rDipSe\KY{SWwjsNDmOZIe~lB?KY~cfKYQ|b]fDL@lXSfFVjly}_jnVNfHzLNTr{DDELtPumIoTnUKj@}fSaLM^NS?bOi{_TE`nYdsZP^^LAMF~Z]KUSaCvrNeOJ[]_G_IkLE[VfkJ{WAhttDK_RUSlQZY\jH@}D?jHHYFntKlT??QafF{UwqfNH`]^Yz^?FrrkpsK]kvg@f~BN|utfzRj[Jmr{DejKbWxt^O[EpWqbjSnU\lrg?hXTrA@VM_z`mLpQ`uIjxbengpG??nBGOpygSzDi}Q@bRXErVc^eCutJp?nciT?FlQYGTgUgFfqnWbg|YixsManrhq|bNZytThESc|tIcrnrdOayAEgmna_HLtNgUVOsrksr?klWRtdQ[kHtH@^ws[cPS\^OdDpdPqcHb[\gLnJnBIOi[@zQycGyDE{N}\ekj][ZdC\VCbvoHcKNsqt\Goj`I}QwzzXkXNsUdXIBxYYaYeBBHmZuAamThmgMEVmuCzMkMSn|~Jkh|PM`qZm`BXcwqTwQQAN[pCAK{EZIik{~Z@_ZmpMLPYxzxHF|Us^||RO?pH^]@r\D_LY@D{Fs^\EtaES{B}MLWRTiMp@ICJIFezr@ZCWzZOZvNKmLK^LKocfgeR?jX@JIEN[qztZJBGCQwGWex`Q`flCipLTxT|ic_AtBk]mj@^kJTMDhvknHOzT[F_tK[[dAawOVxUdr_k`CKZaRHHrfIHHAInIRN?cyVL`frtVxLzkiZCq\MZljcAXIKTgaWER}LGq`K\GHeAbPmnVQo`onUN_UdpC\X\qn^|a@FLpo^dC|x~NNz~KsO~}V]vxGOXHbnx|^kGI\}[pNGwG^Uh[LJ}a{zPIyhLZcnHO|}`WAC|D]?QnRqiEoW]BzJy[DdxQXfhYHsCUAn}]H}o~[[X|Ygzb\iDtVktBoT^@Saz|qQa^OcuSQQiGU]vUJyt`\SbtLFwMBeIdVQuIpfNy_?oXwI`pW`^tn`IG|[iAx|kW{i]wKZtsQ]onp?nP\[bNDQsuI|zjmlwhV}BTroNeZ_Yof`THzEYAtbCH@VJ_@V]Va^BCNJKYS|jIlheu}ajGJaTaKHFaPjk~RXFSvqeB]gI|LHSXy{]K|wQAX[Mz^avjGC]C\e[zXWZgaPTG\{kgrhgGhKeFi^SV_{CYiOn|gIMHqw}H`\y