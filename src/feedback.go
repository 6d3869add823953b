// The Go side of feedback.stet. stet adds its types and a main function to this package.
package main

import (
	"bytes"
	"encoding/xml"
	"errors"
	"fmt"
	"io"
	"reflect"
	"strings"
)

// The tags name no namespace, so they match reports with or without one.
type xmlFeedback struct {
	XMLName   xml.Name `xml:"feedback"`
	OrgName   string   `xml:"report_metadata>org_name"`
	Email     string   `xml:"report_metadata>email"`
	ReportID  string   `xml:"report_metadata>report_id"`
	Begin     string   `xml:"report_metadata>date_range>begin"`
	End       string   `xml:"report_metadata>date_range>end"`
	Published struct {
		Domain  string `xml:"domain"`
		P       string `xml:"p"`
		Sp      string `xml:"sp"`
		Np      string `xml:"np"`
		Pct     string `xml:"pct"`
		Testing string `xml:"testing"`
		Adkim   string `xml:"adkim"`
		Aspf    string `xml:"aspf"`
	} `xml:"policy_published"`
	Records []xmlRecord `xml:"record"`
}

type xmlRecord struct {
	SourceIP      string `xml:"row>source_ip"`
	Count         string `xml:"row>count"`
	EvaluatedDkim string `xml:"row>policy_evaluated>dkim"`
	EvaluatedSpf  string `xml:"row>policy_evaluated>spf"`
	Reasons       []struct {
		Type    string `xml:"type"`
		Comment string `xml:"comment"`
	} `xml:"row>policy_evaluated>reason"`
	HeaderFrom string          `xml:"identifiers>header_from"`
	Dkim       []xmlSignature  `xml:"auth_results>dkim"`
	Spf        []xmlSpfResult `xml:"auth_results>spf"`
}

// A scope only bears on how a failure is described, so an odd one mustn't get a report refused.
type xmlSpfResult struct {
	Domain string `xml:"domain"`
	Scope  string `xml:"scope" shape:"any"`
	Result string `xml:"result"`
}

// Only a signature has a selector. In an SPF result, that's an unknown element.
type xmlSignature struct {
	Domain   string `xml:"domain"`
	Selector string `xml:"selector"`
	Result   string `xml:"result"`
}

var trim = strings.TrimSpace

func Parse(document []byte) (Feedback, error) {
	var parsed xmlFeedback
	source := xml.NewDecoder(bytes.NewReader(document))
	source.CharsetReader = new(charsetConverter).convert
	checker := &shapeChecker{source: source}
	if err := decode(xml.NewTokenDecoder(checker), &parsed); err != nil {
		if syntax, ok := err.(*xml.SyntaxError); ok {
			syntax.Line, _ = source.InputPos() // A decoder of tokens doesn't count lines.
		}
		// An error can quote the document, and Stet only accepts UTF-8.
		return Feedback{}, errors.New(strings.ToValidUTF8(err.Error(), "\uFFFD"))
	}
	if checker.hasLooseText {
		return Feedback{}, errors.New("there's text outside the report's elements")
	}
	return parsed.convert(), nil
}

func decode(decoder *xml.Decoder, parsed *xmlFeedback) error {
	if err := decoder.Decode(parsed); err == io.EOF {
		return errors.New("it holds no XML")
	} else if err != nil {
		return err
	}

	// Decode stops at the end of the first element, and would leave a second report unread.
	for {
		token, err := decoder.Token()
		if err == io.EOF {
			return nil
		} else if err != nil {
			return err
		}
		if _, isElement := token.(xml.StartElement); isElement {
			return errors.New("more XML follows the end of the report")
		}
	}
}

// A shape says what an element holds. It's worked out from the tags above, so that a field which is
// added there is checked too, unless it's tagged shape:"any".
type shape struct {
	children  map[string]*shape
	isValue   bool
	mayRepeat bool
	bit       uint64 // This tells it from its siblings.
}

var reportShape = new(shape).fill(reflect.TypeFor[xmlFeedback]())
var unreadShape = new(shape)

func (s *shape) fill(held reflect.Type) *shape {
	switch held.Kind() {
	case reflect.Slice:
		s.mayRepeat = true
		s.fill(held.Elem())
	case reflect.Struct:
		for _, field := range reflect.VisibleFields(held) {
			if field.Name != "XMLName" && field.Tag.Get("shape") != "any" {
				s.at(field.Tag.Get("xml")).fill(field.Type)
			}
		}
	default:
		s.isValue = true
	}
	return s
}

// Returns the shape at a path such as "row>count", and adds it if it's new.
func (s *shape) at(path string) *shape {
	for _, name := range strings.Split(path, ">") {
		if s.children == nil {
			s.children = map[string]*shape{}
		}
		if s.children[name] == nil {
			s.children[name] = &shape{bit: 1 << len(s.children)}
		}
		s = s.children[name]
	}
	return s
}

// By itself, encoding/xml keeps the last of a repeated element, and skips one that it doesn't know.
// That could turn a stranger's pass into the owner's, or lose failures. A shapeChecker passes
// tokens on, and fails wherever either could happen.
type shapeChecker struct {
	source *xml.Decoder
	open   []openElement

	// Text beside the report or its records may be more mail, in base64 or escaped.
	hasLooseText bool
}

type openElement struct {
	name  string
	shape *shape
	seen  uint64 // The bits of its children so far.
}

func (c *shapeChecker) Token() (xml.Token, error) {
	// The decoder that reads these tokens matches their tags, and it's slow to do that twice.
	token, err := c.source.RawToken()
	switch element := token.(type) {
	case xml.StartElement:
		opened := openElement{name: element.Name.Local, shape: reportShape}
		if len(c.open) > 0 {
			if opened.shape, err = c.open[len(c.open)-1].admit(opened.name); err != nil {
				return nil, err
			}
		}
		c.open = append(c.open, opened)
	case xml.CharData:
		if len(c.open) <= 1 && len(bytes.Trim(element, " \t\r\n\uFEFF")) > 0 {
			c.hasLooseText = true
		}
	case xml.EndElement:
		if len(c.open) == 0 {
			return nil, fmt.Errorf("</%s> ends nothing", element.Name.Local)
		}
		c.open = c.open[:len(c.open)-1]
	}
	return token, err
}

// Returns the shape of the parent's next child.
func (parent *openElement) admit(name string) (*shape, error) {
	if child := parent.shape.children[name]; child != nil {
		if parent.seen&child.bit != 0 && !child.mayRepeat {
			return nil, fmt.Errorf("<%s> has two of <%s>", parent.name, name)
		}
		parent.seen |= child.bit
		return child, nil
	}

	for known := range parent.shape.children {
		if strings.EqualFold(name, known) {
			return nil, fmt.Errorf("<%s> should be <%s>", name, known)
		}
	}
	if parent.shape.isValue || holdsMail(name) {
		return nil, fmt.Errorf("<%s> can't be in <%s>", name, parent.name)
	}
	return unreadShape, nil
}

// Receivers add elements of their own, which are skipped unless they hold one of these.
func holdsMail(name string) bool {
	name = strings.ToLower(name)
	return name == "record" || name == "row" || name == "source_ip"
}

// encoding/xml asks for the rest of the document to be converted at every declaration. Doing that
// each time would double it again and again.
type charsetConverter struct{ isDone bool }

// Windows-1252 differs from Latin-1 in the bytes from 0x80 to 0x9F, but for five that it doesn't use.
var windowsCharacters = []rune("€\u0081‚ƒ„…†‡ˆ‰Š‹Œ\u008dŽ\u008f\u0090‘’“”•–—˜™š›œ\u009džŸ")

func (c *charsetConverter) convert(charset string, input io.Reader) (io.Reader, error) {
	isWindows := false
	switch strings.ToLower(charset) {
	case "us-ascii", "iso-8859-1":
	case "windows-1252":
		isWindows = true
	default:
		return nil, errors.New("that encoding isn't supported")
	}
	if c.isDone {
		return input, nil
	}
	c.isDone = true
	raw, err := io.ReadAll(input)
	var text strings.Builder
	for _, b := range raw {
		if isWindows && 0x80 <= b && b <= 0x9F {
			text.WriteRune(windowsCharacters[b-0x80])
		} else {
			text.WriteRune(rune(b))
		}
	}
	return strings.NewReader(text.String()), err
}

func (parsed xmlFeedback) convert() Feedback {
	feedback := Feedback{
		OrgName:  trim(parsed.OrgName),
		Email:    trim(parsed.Email),
		ReportID: trim(parsed.ReportID),
		Begin:    trim(parsed.Begin),
		End:      trim(parsed.End),
		Published: Published{
			Domain:  trim(parsed.Published.Domain),
			P:       trim(parsed.Published.P),
			Sp:      trim(parsed.Published.Sp),
			Np:      trim(parsed.Published.Np),
			Pct:     trim(parsed.Published.Pct),
			Testing: trim(parsed.Published.Testing),
			Adkim:   trim(parsed.Published.Adkim),
			Aspf:    trim(parsed.Published.Aspf),
		},
	}
	for _, record := range parsed.Records {
		feedback.Records = append(feedback.Records, record.convert())
	}
	return feedback
}

func (parsed xmlRecord) convert() Record {
	record := Record{
		SourceIP:      trim(parsed.SourceIP),
		Count:         trim(parsed.Count),
		HeaderFrom:    trim(parsed.HeaderFrom),
		EvaluatedDkim: trim(parsed.EvaluatedDkim),
		EvaluatedSpf:  trim(parsed.EvaluatedSpf),
		Dkim:          convertSignatures(parsed.Dkim),
		Spf:           convertSpfResults(parsed.Spf),
	}
	for _, reason := range parsed.Reasons {
		record.Reasons = append(record.Reasons, OverrideReason{Kind: trim(reason.Type), Comment: trim(reason.Comment)})
	}
	return record
}

func convertSpfResults(parsed []xmlSpfResult) (results []AuthResult) {
	for _, result := range parsed {
		results = append(results, AuthResult{
			Domain:  trim(result.Domain),
			Scope:   trim(result.Scope),
			Outcome: trim(result.Result),
		})
	}
	return results
}

func convertSignatures(parsed []xmlSignature) (results []AuthResult) {
	for _, signature := range parsed {
		results = append(results, AuthResult{
			Domain:   trim(signature.Domain),
			Selector: trim(signature.Selector),
			Outcome:  trim(signature.Result),
		})
	}
	return results
}
