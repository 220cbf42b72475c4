¢BàËÍ4
d‹y)ˆÈáñËÅ±w¾yû7¸Óˆ¯¶ÚVž]¨B!Ïx›ëœ
ÕðcŠ›Ž ^ÞA~Z8q=¸âYÚbô1Ý	Bµ&·\}»ŒCŽÞB`Ði­ÿ²]îr`'éñ)¾êr™¯Vø'/<û´éÌøyz_¢š¨Ž½H¸[>ÌÐÈ¯áD0-áâ