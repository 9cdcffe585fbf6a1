













































4174957545 #2 173

3600987857 0 RÂ5AColdÂÀ!ColdEn2:/dÁícColdÂ5ACwebÂ&ËCwebCsrvÂ&ËCwebEn1:/aÂÆBn1ÂÆBn2ÁËm

2184213496 1 
