// The Go side of attachment.stet. stet adds its types and a main function to this package.
package main

import (
	"archive/zip"
	"bytes"
	"compress/gzip"
	"errors"
	"io"
	"path"
	"strings"
)

var errTooLarge = errors.New("it unpacks to more than --max-unpacked allows")

func Unpack(file []byte, maxBytes Int) ([]Document, error) {
	switch {
	case bytes.HasPrefix(file, []byte("\x1f\x8b")):
		content, err := gunzip(file, maxBytes)
		return []Document{{Content: content}}, err
	case bytes.HasPrefix(file, []byte("PK")):
		return unzip(file, maxBytes)
	default:
		return []Document{{Content: file}}, nil
	}
}

// The members are read one at a time, because some receivers add a line break after the last,
// which gzip.Reader would take for a damaged member.
func gunzip(file []byte, maxBytes int) ([]byte, error) {
	var content []byte
	for rest := bytes.NewBuffer(file); len(bytes.TrimSpace(rest.Bytes())) > 0; {
		member, err := gzip.NewReader(rest)
		if err != nil {
			return nil, err
		}
		member.Multistream(false)
		part, err := readAtMost(member, maxBytes-len(content))
		if err != nil {
			return nil, err
		}
		content = append(content, part...)
	}
	return content, nil
}

func unzip(file []byte, maxBytes int) ([]Document, error) {
	archive, err := zip.NewReader(bytes.NewReader(file), int64(len(file)))
	if err != nil {
		return nil, err
	}

	var documents []Document
	for _, entry := range archive.File {
		if entry.FileInfo().IsDir() || strings.HasPrefix(path.Base(entry.Name), ".") {
			continue
		}
		opened, err := entry.Open()
		if err != nil {
			return nil, err
		}
		content, err := readAtMost(opened, maxBytes)
		opened.Close()
		if err != nil {
			return nil, err
		}
		maxBytes -= len(content)
		name := strings.ToValidUTF8(entry.Name, "\uFFFD")
		documents = append(documents, Document{Name: name, Content: content})
	}

	switch len(documents) {
	case 0:
		return nil, errors.New("the zip is empty")
	case 1:
		documents[0].Name = ""
	}
	return documents, nil
}

func readAtMost(input io.Reader, maxBytes int) ([]byte, error) {
	content, err := io.ReadAll(io.LimitReader(input, int64(maxBytes)+1))
	if len(content) > maxBytes {
		return nil, errTooLarge
	}
	return content, err
}
