♣   †'           †    ##############     †    '    '  ≈≈≈≈          ┌────────┐
  ▄████▄▄▄▄▄▄▄▄████▄ '# ,,,, ,,,,, #   ▄███▄▄▄▄▄▄▄ ♣  ≈≈≈≈'         │ ω   ω  │
   ▌▒▒▒▒abbey▒▒▒▒▒▐   # ,, ,,,  ,, # '  ▌▒church▒▐  '≈≈≈≈ ▄██████▄  │   ω   ω│
♣      '      ░░      #            # ♣     ░░     '  ≈≈≈≈☼ ▌mill▐   └──  ────┘
              ░░      #####   ######       ░░     ♣ ≈≈≈≈         ░░          '
 ▄██████████▄'░░               '       '  '░░ ' ♣   ≈≈≈≈         ░░           
  ▌alehouse▐  ░░  ▄██████▄      ▄███████▄' ░░       ≈≈≈≈'   ♣    ░░         ♣ 
              ░░   ▌barn▐        ▌court▐ ' ░░        ≈≈≈≈        ░░           
░░░░░░░░░░░░░░░░░░░░░░░░░░░░░░░░░░░░░░░░░░░░░░░░░░░░══════░░░░░░░░░░░░░░░░░░░░
'                '          ░░           '     '     ≈≈≈≈ '      ░░      '    
 ▄███████████▄   ▄███████▄  ░░  ┌─pound─┐        '    ≈≈≈≈       ░░  ♣ ' ♣   ♣
  ▌bakehouse▐     ▌forge▐   ░░  │       │   ≈≈≈≈≈     ≈≈≈≈ ♣     ░░           
              ♣           ♣ ░░  └───────┘  ≈≈≈≈≈≈≈     ≈≈≈≈      ░░    ♣   ♣  
                         '  ░░               ≈≈≈       ≈≈≈≈  ♣   ░░     ∩ ∩ ' 
  """"""""""""""""""""""    ░░░░░░░░░                 ≈≈≈≈       ░░  ♣       ♣
  """""""""""""""""""""" '         ░░      '          ≈≈≈≈       ░░      ♣'   
  """"""""""""""""""""""       '   ░░░░░░░░░░░░░░░░░░∘∘∘∘░░░░░░░░░░ '         
  """"""""""""""""""""""       ♣     '               ≈≈≈≈              ♣   ♣  
