173 66 154 119 159 - 89 234 - 102 197 95 253 70 127 2411 144 169 197 611
202 - 124 68 209 59 169 191 - 171 193 601 192 131 143 108 97 89 701 70
129 210 199 596 80 103 69 173 241 54 88 118 138 184 193 670 105 115 172 155
168 164 879 141 160 156 231 567 111 132 79 172 243 57 171 123 173 248 93 584
97 125 234 68 133 160 82 158 107 146 56 596 100 106 78 84 237 107 79 111
142 211 145 626 197 317 134 79 130 190 77 124 163 194 122 562 106 152 - 172
103 - 493 139 201 230 110 623 88 76 213 65 368 - 163 143 191 161 196 492
112 133 119 88 287 57 75 209 186 283 110 490 116 1911 259 69 264 191 187 136
253 387 117 76 102 145 131 151 182 316 168 121 150 83 87 569 204 122 233 100
317 71 91 181 234 166 125 598 92 104 133 66 137 186 97 189 141 145 131 563
152 186 215 86 131 89 62 108 196 176 - 109 89 230 203 207 - 224 69 245
132 270 124 435 62 222 174 86 138 247 90 105 69 163 168 594 114 238 50 59
262 145 195 72 214 187 75 698 98 105 159 69 135 158 113 191 102 219 265 613
84 127 168 146 182 77 186 179 2255 249 93 553 - 121 197 66 134 237 166 109
126 180 272 227 78 177 134 80 144 140 138 94 219 283 - 602 406 81 133 184
