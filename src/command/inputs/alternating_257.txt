BAxAdU@KBIJaRO\aBUbiPqX}n{h{VUjYfGrAz_~_LA|Adox]fw~UzkVCNC^Ulebw^aLi`UNMvM\a\M\A`[FqlavszivUfIRGrYnmrkPM^aBcTktCzcD?JOfojQZcNSNGH_~q^qxsH{lOJWv}HOJwxQ^Cdclmr}pOnexo^iv}jcJ]jqjulgBYf]`QJMb}jaZmDCT?jY@Ejk~UDWjKhUtQVYlC\cJ?t}lyZa|enIncXQTEr]XI|obKbYPKHUJEHkVmB