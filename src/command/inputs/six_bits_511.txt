}o_^lSQZ@zsyrfUHRfg`kIXJVfm{mvH~hVc`BUb^B[FsyYdLY^GPFJIkQ@XbAiC[iiC~skVGuEKj?s`{AChhGujTKBSZRKmnvlSj]a}DgzcncP`A|LnS]sKCQOGZWanSVTCl_x?[lqz[iCMAHslG]ptp\C`Baw^]mZivcf?[T}bQfdKj@~_Thy[FZnExWwQfCNSAQfSmLU{rKukrjD^YADQ]wMBFhHNO~Qv@V\RNm?Il[\IbVAabHEYFtnbAiEzdjtbsvhuqSqqtR@^`p^YNKDFsixhz@||kp^pmHrbiI\aa|l}\RHnZUn^VSzVEipnvOtS`pMnmfyKcreyNy}VS@Pn~^okp`BY@aGVgci`^axK?KYPveoExpnEetw`m^qPXoHZjIJypru?CM{{wu|VHxr~QA]YsEejqzOK\IAM?K[zGYj}GuQtFRijX@WcaKhq`fruFgf_pw`gYPFZo{~RnkYzFhAHtiDc\xeYZzsxZZGWwOFQI?WAU?\e[TRZL{LY