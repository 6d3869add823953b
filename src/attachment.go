// The Go side of attachment.stet. stet adds its types and a main function to this package.
package main

import (
	"archive/zip"
	"bytes"
	"compress/gzip"
	"encoding/binary"
	"errors"
	"io"
	"strings"
)

var errTooLarge = errors.New("it unpacks to more than --max-unpacked allows")

func Unpack(file []byte, maxBytes Int) ([]Document, error) {
	switch {
	case bytes.HasPrefix(file, []byte("\x1f\x8b")):
		content, err := gunzip(file, maxBytes)
		return []Document{{Content: content}}, err
	case bytes.HasPrefix(file, []byte("PK")):
		return unzip(file, maxBytes)
	default:
		return []Document{{Content: file}}, nil
	}
}

// The members are read one at a time, because some receivers add a line break after the last,
// which gzip.Reader would take for a damaged member.
func gunzip(file []byte, maxBytes int) ([]byte, error) {
	var content []byte
	padding := len(file) - len(bytes.TrimSpace(file))
	for rest := bytes.NewBuffer(file); rest.Len() > padding; {
		member, err := gzip.NewReader(rest)
		if err != nil {
			return nil, err
		}
		member.Multistream(false)
		part, err := readAtMost(member, maxBytes-len(content))
		if err != nil {
			return nil, err
		}
		content = append(content, part...)
	}
	return content, nil
}

func unzip(file []byte, maxBytes int) ([]Document, error) {
	archive, err := zip.NewReader(bytes.NewReader(file), int64(len(file)))
	if err != nil {
		return nil, err
	}

	if !fillsFile(archive, file) {
		return nil, errors.New("the zip is joined to another file")
	}
	if !entriesFit(archive, file) {
		return nil, errors.New("the zip's entries overlap")
	}

	var documents []Document
	for _, entry := range archive.File {
		if isFolder(entry) || isHidden(entry) {
			continue
		}
		opened, err := entry.Open()
		if err != nil {
			return nil, err
		}
		content, err := readAtMost(opened, maxBytes)
		opened.Close()
		if err != nil {
			return nil, err
		}
		maxBytes -= len(content)
		name := strings.ToValidUTF8(entry.Name, "\uFFFD")
		documents = append(documents, Document{Name: name, Content: content})
	}

	switch len(documents) {
	case 0:
		return nil, errors.New("the zip is empty")
	case 1:
		documents[0].Name = ""
	}
	return documents, nil
}

func isFolder(entry *zip.File) bool {
	return entry.FileInfo().IsDir() && entry.UncompressedSize64 == 0
}

// Some programs on Windows write their paths with backslashes.
func isHidden(entry *zip.File) bool {
	return strings.HasPrefix(entry.Name[strings.LastIndexAny(entry.Name, `/\`)+1:], ".")
}

// archive/zip skips whatever comes before or after a zip, even another zip. A zip's trailer says
// how far it is from the start, and only padding may follow it.
func fillsFile(archive *zip.Reader, file []byte) bool {
	const trailerSize, locatorSize = 22, 20
	at := bytes.LastIndex(file[:len(file)-trailerSize+4], []byte("PK\x05\x06"))
	if len(bytes.TrimRight(file, "\x00 \t\r\n")) > at+trailerSize+len(archive.Comment) {
		return false
	}

	// A zip64 has a second trailer, and a locator that says where that is.
	if locator := file[max(at-locatorSize, 0):]; bytes.HasPrefix(locator, []byte("PK\x06\x07")) {
		return int(binary.LittleEndian.Uint64(locator[8:])) == bytes.LastIndex(file[:at], []byte("PK\x06\x06"))
	}
	directorySize, directoryStart := binary.LittleEndian.Uint32(file[at+12:]), binary.LittleEndian.Uint32(file[at+16:])
	return int(directoryStart)+int(directorySize) == at
}

// Entries that share their data would have it read once for each, even if it unpacks to nothing.
func entriesFit(archive *zip.Reader, file []byte) bool {
	room := uint64(len(file))
	for _, entry := range archive.File {
		if entry.CompressedSize64 > room {
			return false
		}
		room -= entry.CompressedSize64
	}
	return true
}

func readAtMost(input io.Reader, maxBytes int) ([]byte, error) {
	content, err := io.ReadAll(io.LimitReader(input, int64(maxBytes)+1))
	if len(content) > maxBytes {
		return nil, errTooLarge
	}
	return content, err
}
