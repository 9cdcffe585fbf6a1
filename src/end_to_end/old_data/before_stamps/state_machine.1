













































3765429018 #2 261

645567176 0 RΒ5AColdΒΐ!ColdEn1:/dΑνcColdΒ5ACwebΒ&ΛCwebEn1:/aΒ&ΛCwebFn10:/aΒ&ΛCwebBn1Β5ADlogsΒ&ΛDlogsEn1:/bΒΐ!DlogsEn2:/bΒ5ACtmpΒ&ΛCtmpEn1:/cΒΐ!CtmpEn1:/cΒ5ADidleΒΐ!DidleEn1:/e

2184213496 1 
