time,event,app,detail
2027-01-05 09:00,window,Mail,"Acme: brief for the new mark, round 2"
2027-01-05 09:12,window,Safari,wading birds - Pinterest
2027-01-05 09:25,window,Illustrator,heron.ai @ 200% (RGB/Preview)
2027-01-05 09:58,save,Illustrator,~/Clients/Acme/heron.ai
2027-01-05 10:05,save,Illustrator,~/Clients/Birch/wheat.ai
2027-01-05 10:20,window,Slack,studio-chat
2027-01-05 10:26,window,Illustrator,heron.ai @ 400% (RGB/Preview)
2027-01-05 11:30,save,Illustrator,~/Desktop/heron-dark@2x.png
2027-01-05 11:32,window,Preview,heron-dark@2x.png
2027-01-05 11:38,window,Safari,heron in flight - Google Images
2027-01-05 11:56,idle,,
2027-01-05 12:30,save,Dropbox,~/Clients/Birch/contract.pdf
2027-01-05 13:00,active,,
2027-01-05 13:00,window,Zoom,Acme review
2027-01-05 13:30,window,Safari,Slab serifs - MyFonts
2027-01-05 13:48,window,Spotify,Foals - Birch Tree
2027-01-05 13:50,window,Illustrator,Untitled-1 @ 100% (RGB/Preview)
2027-01-05 14:15,window,Illustrator,wheat.ai @ 100% (CMYK/Preview)
2027-01-05 15:10,save,Illustrator,~/Clients/Birch/wheat.ai
2027-01-05 15:50,idle,,
2027-01-06 09:30,active,,
2027-01-06 09:30,window,Figma,Birch packaging
2027-01-06 11:05,window,Numbers,Invoices for Acme and Birch
2027-01-06 11:20,idle,,
