jSpUf{N[FkryvYbG@gz]@}rGjgNa\ezUZOv[JYVMbmpUZelSHIHexg@ip{`ol{fu|cd[n?J[ZYZ]VqjinWrwbgncZUVW`W^UVkP[zSBM|Wr]|gn}LcB[@udM~olKBwPOhkVwPUPMDyFWB]~aFA@Qb?xcJ?vAn{B{bql_H_|CD{LYpwrYf}Do`a^a`[PcDOjOZijKvozqLKJEHSLwL_xy`cZ{duL_n[hGr[`qjShkhoXyt}NMdG@Q|oPKH?b[xaF?