TITLE: LA CASA AZUL 12
FCM: DROP FRAME

001  CALLE    V     C        02:10:00;00 02:19:58;00 01:00:00;00 01:09:58;00
* FROM CLIP NAME: Amanecer en Coyoacán

002  CALLE    V     C        02:19:58;00 02:19:58;00 01:09:58;00 01:09:58;00
002  COCINA   V     D    090 03:00:00;00 03:12:02;02 01:09:58;00 01:22:00;02
* TO CLIP NAME: La discusión

003  DIALOGO  A     C        05:00:00;00 05:15:00;02 01:00:00;00 01:15:00;02

004  DIALOGO  A     C        05:20:00;00 05:26:58;00 01:15:02;02 01:22:00;02

005  MUSICA   A2    C        00:00:00;00 00:05:01;00 01:00:00;00 01:05:01;00

006  MUSICA   A2    C        01:00:00;00 01:17:00;02 01:05:00;02 01:22:00;02
