…»l(²¤­îø`G'bBS1¢+Pkú›§}PàÀ)/à@~PàÀ¾H¶P@ØÇh‚ü»cA1V0020260105000000000001…+nN1{©ªÄêOÀ'	CBOXBS1‚ü»cA1V0020260204000000000002…+nN1{©ªÄPÀ'	CBOXBS1‚ü»cA1T20260204000000000002…+nN1{©ªÄPÀ'	CBOXBS1‚ü»cA1D007A…+nN1{©ªÄ&PÀ'	CBOXBS1G'bBS1¡+”M*ú}PJunassigned3§bCBOX„4V‚‹²ò€ü
EcoloràBmlËÏ®