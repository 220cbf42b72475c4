¢BàËÍV(d‹y%áñËÅ±w¾yû7¸Óˆ¯¶ÚVž]¨B!Å”{F¶^`ÈR ‚BçÃ7PÉÚ=";–kPîók4›lÊaR"£QŒ0r7v8Xâ·„¯P©°³ÞÅ‚À Q7ý-H‰‡Ó27‚üï»{ZRdçgòÀ_”›ˆ@—cŒU¢y}gI~ÙýY
XœCø*