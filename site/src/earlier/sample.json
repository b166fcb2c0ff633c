{"sheets":[{"id":0,"cloth":"denim","marks":[{"shape":{"words":["SOMETHING",{"x":480,"y":170}]},"thread":"cream","gauge":"large"},{"shape":{"words":["FOR YOU",{"x":480,"y":500}]},"thread":"gold","gauge":"large"},{"shape":{"patch":["star",{"x":98,"y":100}]},"thread":"gold","gauge":"medium"},{"shape":{"patch":["sparkle",{"x":865,"y":220}]},"thread":"sky","gauge":"small"},{"shape":{"patch":["heart",{"x":865,"y":98}]},"thread":"rose","gauge":"medium"},{"shape":{"patch":["flower",{"x":135,"y":520}]},"thread":"cream","gauge":"medium"},{"shape":{"patch":["flower",{"x":215,"y":615}]},"thread":"tangerine","gauge":"small"},{"shape":{"patch":["balloon",{"x":830,"y":500}]},"thread":"cherry","gauge":"medium"},{"shape":{"line":[{"x":290,"y":590},{"x":300,"y":585},{"x":310,"y":580},{"x":320,"y":577},{"x":329,"y":576},{"x":339,"y":575},{"x":348,"y":576},{"x":358,"y":577},{"x":367,"y":580},{"x":376,"y":585},{"x":385,"y":590},{"x":394,"y":595},{"x":403,"y":600},{"x":412,"y":603},{"x":422,"y":604},{"x":431,"y":605},{"x":441,"y":604},{"x":450,"y":603},{"x":460,"y":600},{"x":470,"y":595},{"x":480,"y":590},{"x":490,"y":585},{"x":500,"y":580},{"x":510,"y":577},{"x":519,"y":576},{"x":529,"y":575},{"x":538,"y":576},{"x":548,"y":577},{"x":557,"y":580},{"x":566,"y":585},{"x":575,"y":590},{"x":584,"y":595},{"x":593,"y":600},{"x":602,"y":603},{"x":612,"y":604},{"x":621,"y":605},{"x":631,"y":604},{"x":640,"y":603},{"x":650,"y":600},{"x":660,"y":595},{"x":670,"y":590}]},"thread":"sky","gauge":"medium"}],"zips":[{"track":{"start":{"x":76,"y":350},"heading":684,"turns":[0,0,0,0,0,0,1,0,2,2,3,3,3,2,1,1,1,0,1,1,2,3,2,2,2,1,1,1,0,0,1,1,2,1,2,1,1,0,1,0,0,1,0,1,1,0,1,1,0,0,0,0,1,-1,1,-1,1,-1,1,-1,1,0,-1,0,0,0,0,-1,-1,-1,0,0,-1,0,0,0,-1,0,-2,-1,-2,-1,-1,0,-1,0,0,-1,0,-2,-1,-3,-2,-1,-2,-1,0,-1,0,0,-1,-2,-2,-3,-3,-2,-2,-1,-1,0,0,-1,0,0,0,0,1]},"tape":"cherry"}]},{"id":1,"cloth":"gingham","marks":[{"shape":{"words":["KEEP GOING",{"x":470,"y":262}]},"thread":"ink","gauge":"medium"},{"shape":{"patch":["flower",{"x":345,"y":440}]},"thread":"gold","gauge":"medium"},{"shape":{"patch":["cake",{"x":490,"y":450}]},"thread":"teal","gauge":"medium"},{"shape":{"patch":["flower",{"x":635,"y":445}]},"thread":"violet","gauge":"medium"}],"zips":[{"track":{"start":{"x":785,"y":375},"heading":380,"turns":[0,0,0,0,0,0,-1,0,-1,0,-1,0,-1,0,0,-1,-1,0,-1,0,-1,0,0,-1,0,-1,-1,0,-1,0,0,-1,0,-1,0,-1,-1,0,-1,0,0,0,-1,-1,-1,0,-1,0,0,0,-1,-1,-1,0,-1,0,0,0,-1,-1,0,-1,-1,0,0,-1,0,0,-1,-1,0,-1,-1,0,0,0,-1,0,-1,-1,0,-1,0,0,0,0,-1,1]},"tape":"teal"}]},{"id":2,"cloth":"midnight","marks":[{"shape":{"words":["ONE MORE",{"x":480,"y":292}]},"thread":"cream","gauge":"small"},{"shape":{"patch":["moon",{"x":480,"y":445}]},"thread":"gold","gauge":"medium"},{"shape":{"patch":["cloud",{"x":385,"y":430}]},"thread":"sky","gauge":"small"},{"shape":{"patch":["star",{"x":580,"y":428}]},"thread":"gold","gauge":"small"}],"zips":[{"track":{"start":{"x":240,"y":372},"heading":704,"turns":[0,0,1,0,0,0,1,1,0,0,1,0,1,1,0,1,0,1,0,1,0,1,0,1,0,1,1,0,1,0,0,1,1,0,1,0,1,0,1,0,1,1,0,1,0,0,1,1,0,1,1,0,0,1,0,1,1,0,0,1,1,0,1,0,0,1,0,0,0]},"tape":"violet"}]},{"id":3,"cloth":"linen","marks":[{"shape":{"words":["YOU ARE",{"x":480,"y":318}]},"thread":"teal","gauge":"small"},{"shape":{"words":["LOVED",{"x":480,"y":388}]},"thread":"cherry","gauge":"large"},{"shape":{"patch":["heart",{"x":480,"y":462}]},"thread":"rose","gauge":"small"}],"zips":[]}]}
