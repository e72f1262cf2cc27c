import ./reader
import ./samples { Sketch }

test "a list in the standard layout is written as it was read" {
  text = """
    TITLE: Episodio 12
    FCM: DROP FRAME
    * para doblaje

    001  TAPE1    AA/V  C        00:00:59;28 00:01:00;04 01:00:00;00 01:00:00;04
    * FROM CLIP NAME: La canción

    002  TAPE1    V     C        00:01:00;04 00:01:00;04 01:00:00;04 01:00:00;04
    FCM: NON-DROP FRAME
    002  A_LONG_NAME V     D    015 00:01:00:00 00:01:01:00 01:00:00;04 01:00:01;04

    003  MUSICA   NONE  C        00:00:00:00 00:00:01:00 01:00:00;00 01:00:01;00
    AUD  3  4
    003  BL       NONE  D    030 00:00:00:00 00:00:01:00 01:00:01;00 01:00:02;00
    AUD  3  4

    """.replace("\n", "\r\n")
  expect write(reader.parse(text, :fps30)).utf8() == text
}

test "any list reads back the same" (sketches: List<Sketch>, is_drop_frame: Bool) {
  list = samples.build(sketches, is_drop_frame)
  expect reader.parse(write(list), each(:fps30, :fps30_drop)) == list
}
