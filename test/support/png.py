"""Reads the pictures that Chromium takes."""
import struct
import zlib


def channels_of(png):
    """Every pixel's channels in turn, from a PNG that has 8 bits to a channel."""
    width, _, _, color_type = struct.unpack(">IIBB", png[16:26])
    step = {2: 3, 6: 4}[color_type]
    packed, at = b"", 8
    while at < len(png):
        size, kind = struct.unpack(">I4s", png[at : at + 8])
        if kind == b"IDAT":
            packed += png[at + 8 : at + 8 + size]
        at += size + 12

    # Each row names a filter, and then holds each byte's difference from that filter's guess.
    rows, length = zlib.decompress(packed), width * step
    channels, above = bytearray(), bytearray(step + length)
    for start in range(0, len(rows), length + 1):
        row = bytearray(step) + rows[start + 1 : start + 1 + length]
        for i in range(step, len(row)):
            row[i] = (row[i] + guess(rows[start], row[i - step], above[i], above[i - step])) % 256
        channels += row[step:]
        above = row
    return channels


def guess(filter_number, left, up, corner):
    if filter_number == 4:
        return min(left, up, corner, key=lambda it: abs(left + up - corner - it))
    return (0, left, up, (left + up) // 2)[filter_number]
