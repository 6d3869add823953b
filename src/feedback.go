// The Go side of feedback.stet. stet adds its types and a main function to this package.
package main

import (
	"bytes"
	"encoding/xml"
	"errors"
	"io"
	"strings"
)

// The tags name no namespace, so they match reports with or without one.
type xmlFeedback struct {
	XMLName   xml.Name `xml:"feedback"`
	OrgName   string   `xml:"report_metadata>org_name"`
	Email     string   `xml:"report_metadata>email"`
	ReportID  string   `xml:"report_metadata>report_id"`
	Begin     string   `xml:"report_metadata>date_range>begin"`
	End       string   `xml:"report_metadata>date_range>end"`
	Published struct {
		Domain  string `xml:"domain"`
		P       string `xml:"p"`
		Sp      string `xml:"sp"`
		Pct     string `xml:"pct"`
		Testing string `xml:"testing"`
		Adkim   string `xml:"adkim"`
		Aspf    string `xml:"aspf"`
	} `xml:"policy_published"`
	Records []xmlRecord `xml:"record"`
}

type xmlRecord struct {
	SourceIP string `xml:"row>source_ip"`
	// A list, because a string would keep only the last count of a record that has several rows.
	Counts        []string `xml:"row>count"`
	EvaluatedDkim string   `xml:"row>policy_evaluated>dkim"`
	EvaluatedSpf  string   `xml:"row>policy_evaluated>spf"`
	Reasons       []struct {
		Type    string `xml:"type"`
		Comment string `xml:"comment"`
	} `xml:"row>policy_evaluated>reason"`
	HeaderFrom string          `xml:"identifiers>header_from"`
	Dkim       []xmlAuthResult `xml:"auth_results>dkim"`
	Spf        []xmlAuthResult `xml:"auth_results>spf"`
}

type xmlAuthResult struct {
	Domain string `xml:"domain"`
	Result string `xml:"result"`
}

var trim = strings.TrimSpace

func Parse(document []byte) (Feedback, error) {
	var parsed xmlFeedback
	if err := decode(bytes.NewReader(document), &parsed); err != nil {
		// An error can quote the document, and Stet only accepts UTF-8.
		return Feedback{}, errors.New(strings.ToValidUTF8(err.Error(), "\uFFFD"))
	}
	return parsed.convert(), nil
}

func decode(input io.Reader, parsed *xmlFeedback) error {
	decoder := xml.NewDecoder(input)
	decoder.CharsetReader = latin1Reader
	if err := decoder.Decode(parsed); err == io.EOF {
		return errors.New("it holds no XML")
	} else if err != nil {
		return err
	}

	// Decode stops at the end of the first element, and would leave a second report unread.
	for {
		token, err := decoder.Token()
		if err == io.EOF {
			return nil
		} else if err != nil {
			return err
		}
		if _, isElement := token.(xml.StartElement); isElement {
			return errors.New("more XML follows the end of the report")
		}
	}
}

// Windows-1252 differs from Latin-1 only in characters that no address, domain or count uses.
func latin1Reader(charset string, input io.Reader) (io.Reader, error) {
	switch strings.ToLower(charset) {
	case "us-ascii", "iso-8859-1", "windows-1252":
	default:
		return nil, errors.New("that encoding isn't supported")
	}
	raw, err := io.ReadAll(input)
	var text strings.Builder
	for _, b := range raw {
		text.WriteRune(rune(b))
	}
	return strings.NewReader(text.String()), err
}

func (parsed xmlFeedback) convert() Feedback {
	feedback := Feedback{
		OrgName:  trim(parsed.OrgName),
		Email:    trim(parsed.Email),
		ReportID: trim(parsed.ReportID),
		Begin:    trim(parsed.Begin),
		End:      trim(parsed.End),
		Published: Published{
			Domain:  trim(parsed.Published.Domain),
			P:       trim(parsed.Published.P),
			Sp:      trim(parsed.Published.Sp),
			Pct:     trim(parsed.Published.Pct),
			Testing: trim(parsed.Published.Testing),
			Adkim:   trim(parsed.Published.Adkim),
			Aspf:    trim(parsed.Published.Aspf),
		},
	}
	for _, record := range parsed.Records {
		feedback.Records = append(feedback.Records, record.convert())
	}
	return feedback
}

func (parsed xmlRecord) convert() Record {
	record := Record{
		SourceIP:      trim(parsed.SourceIP),
		Count:         trim(strings.Join(parsed.Counts, ",")), // Several counts aren't a number.
		HeaderFrom:    trim(parsed.HeaderFrom),
		EvaluatedDkim: trim(parsed.EvaluatedDkim),
		EvaluatedSpf:  trim(parsed.EvaluatedSpf),
		Dkim:          convertResults(parsed.Dkim),
		Spf:           convertResults(parsed.Spf),
	}
	for _, reason := range parsed.Reasons {
		record.Reasons = append(record.Reasons, Reason{Kind: trim(reason.Type), Comment: trim(reason.Comment)})
	}
	return record
}

func convertResults(parsed []xmlAuthResult) (results []AuthResult) {
	for _, result := range parsed {
		results = append(results, AuthResult{Domain: trim(result.Domain), Outcome: trim(result.Result)})
	}
	return results
}
